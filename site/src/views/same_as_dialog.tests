import test_tabs { BrowserTab, css, wait }
import ../page_helpers {
  enter, make_same_as, open_sizes, outline_of, section_of, size_shown, text_of,
}

with test_tabs

const two_unknown = "Ref,Package,X,Y,Rot,Side\nU1,P1,0,0,0,top\nU2,P2,20,15,0,top"

fn sizes_of(tab: BrowserTab) -> List<Text> { ["P1", "P2"].map(name => size_shown(tab, name)) }

test "a change carries through links, and a length that's typed over one ends it" {
  tab = open_sizes(two_unknown)
  make_same_as(tab, "P2", "1206", is_swapped: true)
  make_same_as(tab, "P1", "P2", is_swapped: true)
  expect sizes_of(tab) == ["3.2 by 1.6", "1.6 by 3.2"]
  expect text_of(tab, ".same-as") == "Same as P2, swapped | Same as 1206, swapped"

  tab.click("Include those not in this file")
  enter(tab, "1206 along X", "3.4")
  expect sizes_of(tab) == ["3.4 by 1.6", "1.6 by 3.4"]

  enter(tab, "P2 along X", "2")
  expect sizes_of(tab) == ["3.4 by 2", "2 by 3.4"]
  expect text_of(tab, ".same-as") == "Same as P2, swapped"

  tab.click("Swap X and Y of P1")
  expect sizes_of(tab) == ["2 by 3.4", "2 by 3.4"] and text_of(tab, ".same-as") == "Same as P2"
  expect outline_of(tab, 2) == "M-1,1.7 1,1.7 1,-1.7 -1,-1.7Z"
}

test "the report says what a package is the same as" {
  tab = open_sizes(two_unknown)
  make_same_as(tab, "P2", "sot-23", is_swapped: true)
  make_same_as(tab, "P1", "P2")
  expect section_of(tab, "Packages") == [
    "P1: 2.9 × 2.4 mm, the engineer's own, the same as P2",
    "P2: 2.9 × 2.4 mm, the engineer's own, the same as SOT-23, swapped",
  ]
}

test "a link to a square can still be swapped" {
  tab = open_sizes(two_unknown)
  make_same_as(tab, "P1", "LQFP-48")
  tab.click("Swap X and Y of P1")
  expect text_of(tab, ".same-as") == "Same as LQFP-48, swapped"
}

test "the search offers an exact match first, and only other packages that are in a table" {
  tab = open_sizes(two_unknown)
  enter(tab, "P1 along X", "1")
  tab.click("Make P2 the same as another")
  expect tab.count(css(".offer")) == 50 and tab.is_visible("These are the first 50 of 135.")
  for (typed, first) in [(" p1", "P1"), ("sod-12", "D_SOD-123"), ("sod-123", "SOD-123")] {
    tab.type("Search for the other package", typed)
    expect tab.texts(css(".offer b")).first() == first
  }

  tab.click("Cancel")
  expect text_of(tab, ".same-as") == ""

  // P1 is the package itself, and P2 is in no table. Both are parts of standard names.
  tab.click("Make P1 the same as another")
  for name in ["P1", "P2"] {
    tab.type("Search for the other package", name)
    expect tab.count(css(".offer")) > 0 and not tab.texts(css(".offer b")).has(name)
  }
}
