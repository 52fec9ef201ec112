import test_tabs { BrowserTab, css, open_tab }

pub fn drop(tab: BrowserTab, name: Str, contents: [u8]) {
  tab.add_file(name, "text/csv", contents)
  tab.drop_files(css(".app"), [name])
}

pub fn paste(tab: BrowserTab, text: Str) {
  tab.click("Paste rows")
  tab.paste("Rows to inspect", text)
  tab.click("Inspect")
}

pub fn open_with(text: Str) -> BrowserTab {
  tab = open_tab("/")
  paste(tab, text)
  tab
}

// The text of whatever matches, so that a test notices if that's several elements, or none.
pub fn text_of(tab: BrowserTab, selector: Str) -> Text { tab.texts(css(selector)).join(" | ") }

// The corners of the outline that's drawn for a line of the file. Y points down.
pub fn outline_of(tab: BrowserTab, line: Int) -> Text? {
  tab.attribute(css(".stage [data-line='{line}'] .outline"), "d")
}

pub fn show_sizes(tab: BrowserTab) { tab.click(css("[role=tab]:nth-of-type(2)")) }

pub fn enter(tab: BrowserTab, field: Str, text: Str) {
  tab.type(field, text)
  tab.press("enter")
}

pub fn give_size(tab: BrowserTab, package: Str, width: Str, height: Str) {
  enter(tab, "{package} along X", width)
  enter(tab, "{package} along Y", height)
}

pub fn make_same_as(tab: BrowserTab, package: Str, other: Str, is_swapped: Bool = false) {
  tab.click("Make {package} the same as another")
  if is_swapped { tab.click("With X and Y swapped") }
  enter(tab, "Search for the other package", other)
}

// A package's lengths in the table of sizes, such as "1.6 by 0.8".
pub fn size_shown(tab: BrowserTab, package: Str) -> Text {
  ["X", "Y"]
    .map(axis => tab.value("{package} along {axis}").to_float().map(it => "{it}") else "blank")
    .join(" by ")
}

// This also chooses them.
pub fn add_customer(tab: BrowserTab, name: Str) {
  tab.click("Add a customer")
  enter(tab, "Customer's name", name)
}

pub fn choose(tab: BrowserTab, name: Str) { tab.type("Customer", name) }

pub fn saved_report(tab: BrowserTab) -> Text {
  tab.click("Save report")
  (tab.downloads().last() else panic("it was saved")).text()
}

// Saves the report, and returns the lines under one of its titles.
pub fn section_of(tab: BrowserTab, title: Str) -> List<Text> {
  report = saved_report(tab)
  section = report.cut_text("\n{title}:").1 else panic("it has that section")
  section.cut_text("\n\n").0.lines()[1..].map(line => Text(line.trim()))
}
