import test_tabs { css, open_tab }

with test_tabs

test "the page opens on a sample, with both sides drawn and its units inferred" {
  tab = open_tab("/")
  expect tab.texts(css("#units-label")) == ["Mils, inferred"]
  expect tab.count(css("#side-top .part")) == 79 and tab.count(css("#side-bottom .part")) == 30
  expect tab.texts(css("#side-top .cross text")) == ["J1", "J2", "U6"]
}
