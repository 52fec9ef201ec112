import test_tabs { css, open_tab }
import ./page_helpers { text_of }

with test_tabs

test "the page opens on a sample, with both sides drawn and its units inferred" {
  tab = open_tab("/")
  expect tab.texts(css("#units-label")) == ["Mils, inferred"]
  expect tab.count(css("#side-top .part")) == 79 and tab.count(css("#side-bottom .part")) == 30
  expect tab.texts(css("#side-top .cross text")) == ["J1", "J2", "U6"]
}

test "each sample's summary has the mistakes that were put in it" {
  (sample, units, summary) = each(
    ("a sensor hub with mistakes", "Mils", "Looks mirrored | 6 | 1 | 5"),
    ("a motor driver from KiCad", "Inches", "Looks mirrored | 0 | 0 | 0"),
    ("a clean LED ring", "Millimeters", "Lines up | 0 | 0 | 0"),
  )
  tab = open_tab("/")
  tab.click("Samples")
  tab.click(css("[role=menuitem]", text: "Sample: {sample}"))
  expect text_of(tab, "#units-label") == "{units}, inferred"
    and text_of(tab, "#summary b") == summary
}

test "no panel is wider than a phone" {
  set_time_limit(120s)
  tab = open_tab("/")
  tab.resize(390, 800)
  for position in 1..=4 {
    tab.click(css("[role=tab]:nth-of-type({position})"))
    expect not tab.overflows_horizontally(css("html"))
  }
}
