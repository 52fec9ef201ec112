import test_tabs { css, open_tab }
import ./page_helpers {
  add_customer, listing_of, make_same_as, open_dropped, open_with, panels, positions_file,
  saved_name, saved_positions, show_panel, show_sizes, text_of, warnings,
}

with test_tabs

test "the page opens on a sample, with both sides drawn and its units inferred" {
  tab = open_tab("/")
  expect tab.texts(css("#units-label")) == ["Mils, inferred"]
  expect tab.count(css("#side-top .part")) == 79 and tab.count(css("#side-bottom .part")) == 30
  expect tab.texts(css("#side-top .cross text")) == ["J1", "J2", "U6"]
}

test "each sample's summary has the mistakes that were put in it" {
  (sample, units, summary) = each(
    ("a sensor hub with mistakes", "Mils", "Looks mirrored | 6 | 1 | 5"),
    ("a motor driver from KiCad", "Inches", "Looks mirrored | 0 | 0 | 0"),
    ("a clean LED ring", "Millimeters", "Lines up | 0 | 0 | 0"),
  )
  tab = open_tab("/")
  tab.click("Samples")
  tab.click(css("[role=menuitem]", text: "Sample: {sample}"))
  expect text_of(tab, "#units-label") == "{units}, inferred"
    and text_of(tab, "#summary b") == summary
}

// This is the example in README.md.
const example = """
  Ref,Package,X,Y,Rot,Side
  R1,0603,400,200,0,top
  R2,0603,440,200,0,top
  U1,SOT-23,1200,800,90,top
  J1,USB-C,800,100,0,top
  C1,0603,-400,200,0,bottom
  C1,0603,-1100,700,0,bottom
  """

test "a mirrored board in mils has its mistakes found, and is saved in millimeters" {
  name = each("f.csv", "Pasted text")
  tab = if name == "f.csv" { open_dropped(example) } else { open_with(example) }
  expect text_of(tab, "#units-label") == "Mils, inferred"
  expect text_of(tab, "#mirroring .badge") == "Looks mirrored"
  expect text_of(tab, "#collisions b, #collisions small") == "R1 and R2 | Top side, 0.584 mm deep"
  expect text_of(tab, "#repeats b, #repeats small") == "C1 | Lines 6 (bottom), 7 (bottom)"
  expect text_of(tab, ".part.cross") == "J1"
  expect listing_of(tab, 5) == "J1 “USB-C” has no size in the table, so a cross marks its position."

  tab.click("X negated")
  tab.click("Confirm mils")
  expect saved_positions(tab) == positions_file([
    "R1,0603,10.1600,5.0800,0.0000,top",
    "R2,0603,11.1760,5.0800,0.0000,top",
    "U1,SOT-23,30.4800,20.3200,90.0000,top",
    "J1,USB-C,20.3200,2.5400,0.0000,top",
    "C1,0603,10.1600,5.0800,0.0000,bottom",
    "C1,0603,27.9400,17.7800,0.0000,bottom",
  ])
  expect saved_name(tab) == "{name} positions in mm.csv" and warnings(tab) == ""
}

test "no panel is wider than a phone" {
  set_time_limit(120s)
  tab = open_tab("/")
  tab.resize(390, 800)
  for panel in panels {
    show_panel(tab, panel)
    expect not tab.overflows_horizontally(css("html"))
  }
}

test "long names of customers and packages don't make the sizes wider than a phone" {
  set_time_limit(120s)
  tab = open_with("R1,RESC1608X55N_WITH_A_LONG_SUFFIX_OF_ITS_OWN,0,0,0,top")
  tab.resize(390, 800)
  show_sizes(tab)
  add_customer(tab, "ShenzhenPrecisionElectronicsManufacturingCompanyLimited")
  make_same_as(tab, "RESC1608X55N_WITH_A_LONG_SUFFIX_OF_ITS_OWN", "QFN-32-1EP")
  expect text_of(tab, ".part.cross") == "" and not tab.overflows_horizontally(css("html"))
}

test "odd files have every row drawn or counted, and break no panel" {
  (text, drawn, undrawn) = each(
    ("Ref,Package,X,Y,Rot,Side", 0, "0"),
    ("Dear Ms. Chen,\nthe file is attached.", 0, "2"),
    ("J1,USB,0,0,0,top\nJ1,USB,0,0,0,bottom", 0, "2"),
    (",0603,1e9,-1e9,1e9,top\n<b>,0603,-1e9,1e-9,-0,bottom", 2, "0"),
  )
  tab = open_with(text)
  tab.click("Inches")
  expect tab.count(css(".part.body")) == drawn and text_of(tab, "#summary :last-child b") == undrawn
  for panel in panels[1..] { show_panel(tab, panel) }
}

test "random use doesn't break the page" {
  set_time_limit(180s)
  open_with("U1,SOT-23,0,0,0,top\nU1,0603,1,0,45,top\nJ1,USB,30,20,0,bottom\nbad")
    .run_random_steps(60)
}

test "no panel grows with the width of a file" {
  set_time_limit(120s)
  line = each("R1,0603,1,2,0,top", "Ref,Package,X,Y,Rot,Side")
  [wide, wider] =
    [300, 600].map(count => open_with("{line}{",x".repeat(count)}")) else panic("there are two")
  for panel in panels {
    for tab in [wide, wider] { show_panel(tab, panel) }
    expect wider.count(css(".side-panel *")) == wide.count(css(".side-panel *"))
  }
}
