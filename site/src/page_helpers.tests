import test_tabs { BrowserTab, TestFile, css, open_tab }
import ./rules/helpers { headings }

pub fn drop(tab: BrowserTab, name: Str, contents: [u8]) {
  tab.add_file(name, "text/csv", contents)
  tab.drop_files(css(".app"), [name])
}

pub fn paste(tab: BrowserTab, text: Str) {
  tab.click("Paste rows")
  tab.paste("Rows to inspect", text)
  tab.click("Inspect")
}

pub fn open_with(text: Str) -> BrowserTab {
  tab = open_tab("/")
  paste(tab, text)
  tab
}

pub fn open_rows(rows: [Str]) -> BrowserTab { open_with("{headings}\n{rows.join("\n")}") }

pub fn open_dropped(text: Str, name: Str = "f.csv") -> BrowserTab {
  tab = open_tab("/")
  drop(tab, name, text.bytes)
  tab
}

pub fn open_sizes(text: Str) -> BrowserTab {
  tab = open_with(text)
  show_sizes(tab)
  tab
}

// The text of whatever matches, so that a test notices if that's several elements, or none.
pub fn text_of(tab: BrowserTab, selector: Str) -> Text { tab.texts(css(selector)).join(" | ") }

// The corners of the outline that's drawn for a line of the file. Y points down.
pub fn outline_of(tab: BrowserTab, line: Int) -> Text? {
  tab.attribute(css(".stage [data-line='{line}'] .outline"), "d")
}

// This leaves out the button that dismisses one.
pub fn warnings(tab: BrowserTab) -> Text { text_of(tab, "[data-kind=warning]").replace(" ×", "") }

// What's listed for a line that isn't drawn: its name, if it has one, and the reason.
pub fn listing_of(tab: BrowserTab, line: Int) -> Text? {
  rows = tab.texts(css("#undrawn tbody tr"))
  rows.filter_map(row => row.strip_prefix("{line} ").map(rest => Text(rest))).first()
}

// The unit that the file is said to mention, if any, after a check that each unit's card agrees.
pub fn unit_mentioned(tab: BrowserTab) -> Text? {
  units = tab.texts(css("[data-unit] .fact"))
    .filter_map(fact => fact.strip_prefix("The file mentions ").map(unit => Text(unit)))
  unit = try units.first()
  expect units == [unit, unit, unit]
  unit
}

pub const panels: List<Text> = ["Findings", "Package sizes", "Rows", "File"]

// A panel's label may be followed by a badge, such as "1 missing".
pub fn show_panel(tab: BrowserTab, label: Str) { tab.click(css("[role=tab]", showing: label)) }

pub fn show_sizes(tab: BrowserTab) { show_panel(tab, "Package sizes") }

pub fn confirm(tab: BrowserTab, unit: Str) {
  tab.click(unit)
  tab.click("Confirm {unit.lower_ascii()}")
}

pub fn enter(tab: BrowserTab, field: Str, text: Str) {
  tab.type(field, text)
  tab.press("enter")
}

pub fn give_size(tab: BrowserTab, package: Str, width: Str, height: Str) {
  enter(tab, "{package} along X", width)
  enter(tab, "{package} along Y", height)
}

pub fn make_same_as(tab: BrowserTab, package: Str, other: Str, is_swapped: Bool = false) {
  tab.click("Make {package} the same as another")
  if is_swapped { tab.click("With X and Y swapped") }
  enter(tab, "Search for the other package", other)
}

// A package's lengths in the table of sizes, such as "1.6 by 0.8".
pub fn size_shown(tab: BrowserTab, package: Str) -> Text {
  ["X", "Y"]
    .map(axis => tab.value("{package} along {axis}").to_float().map(it => "{it}") else "blank")
    .join(" by ")
}

// This also chooses them.
pub fn add_customer(tab: BrowserTab, name: Str) {
  tab.click("Add a customer")
  enter(tab, "Customer's name", name)
}

pub fn choose(tab: BrowserTab, name: Str) { tab.type("Customer", name) }

// Presses a button, and returns the file that it saves.
pub fn saved_by(tab: BrowserTab, button: Str) -> TestFile {
  earlier = tab.downloads().size
  tab.click(button)
  tab.downloads()[earlier]
}

pub fn saved_name(tab: BrowserTab) -> Text {
  (tab.downloads().last() else panic("it was saved")).name
}

pub fn saved_positions(tab: BrowserTab) -> Text {
  saved_by(tab, "Save positions").body.utf8() else panic("it's UTF-8")
}

// What's saved for these lines of positions.
pub fn positions_file(lines: [Str]) -> Text {
  "\u{feff}Ref,Package,X (mm),Y (mm),Rot,Side\r\n{lines.join("\r\n")}\r\n"
}

pub fn saved_report(tab: BrowserTab) -> Text { saved_by(tab, "Save report").text() }

// Saves the report, and returns the lines under one of its titles.
pub fn section_of(tab: BrowserTab, title: Str) -> List<Text> {
  report = saved_report(tab)
  section = report.cut_text("\n{title}:").1 else panic("it has that section")
  section.cut_text("\n\n").0.lines()[1..].map(line => Text(line.trim()))
}
