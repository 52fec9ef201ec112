import test_tabs { BrowserTab, css, open_tab }

pub fn drop(tab: BrowserTab, name: Str, contents: [u8]) {
  tab.add_file(name, "text/csv", contents)
  tab.drop_files(css(".app"), [name])
}

pub fn paste(tab: BrowserTab, text: Str) {
  tab.click("Paste rows")
  tab.paste("Rows to inspect", text)
  tab.click("Inspect")
}

pub fn open_with(text: Str) -> BrowserTab {
  tab = open_tab("/")
  paste(tab, text)
  tab
}

// The text of whatever matches, so that a test notices if that's several elements, or none.
pub fn text_of(tab: BrowserTab, selector: Str) -> Text { tab.texts(css(selector)).join(" | ") }

// The corners of the outline that's drawn for a line of the file. Y points down.
pub fn outline_of(tab: BrowserTab, line: Int) -> Text? {
  tab.attribute(css(".stage [data-line='{line}'] .outline"), "d")
}
