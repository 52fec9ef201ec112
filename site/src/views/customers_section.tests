import test_tabs { BrowserTab, css, open_tab, role }
import ../page_helpers {
  add_customer, choose, confirm, drop, enter, give_size, make_same_as, open_sizes, open_with,
  outline_of, paste, saved_report, section_of, show_sizes, size_shown, text_of,
}

with test_tabs

const odd_names = """
  Ref,Package,X,Y,Rot,Side
  R1,RESC1608X55N,10,5,0,top
  R2,603,11,5,0,top
  Q1,SOT23_BEC,20,15,0,top
  C1,0603,0,0,0,top
  """

const two_chips =
  "Ref,Package,X,Y,Rot,Side\nR1,0603,10,5,0,top\nR2,0603,11,5,0,top\nJ1,USB-C,30,20,0,top"

const usb_outline = "M25.53,-16.35 34.47,-16.35 34.47,-23.65 25.53,-23.65Z"

fn delete_chosen(tab: BrowserTab) {
  tab.click("Delete customer")
  tab.click("Delete")
}

test "a customer's names give outlines, but only until a file is opened" {
  reloads = each(false, true)
  tab = open_with(odd_names)
  expect text_of(tab, ".part.body") == "C1"
  show_sizes(tab)
  add_customer(tab, "Acme")
  make_same_as(tab, "RESC1608X55N", "0603")
  make_same_as(tab, "603", "0603")
  make_same_as(tab, "SOT23_BEC", "SOT-23", is_swapped: true)
  expect tab.count(css(".part.body")) == 4 and size_shown(tab, "SOT23_BEC") == "2.9 by 2.4"
  expect text_of(tab, "#customer, #units-label") == "Customer: Acme | Millimeters, inferred"
  expect text_of(tab, "#packages h2") == "Editing Acme's table"
  expect text_of(tab, "#packages td .badge") == "Acme | Acme | Acme | Standard"
  expect saved_report(tab).starts_with("Placement file report: Pasted text\n  Customer: Acme\n\n")
  expect section_of(tab, "Collisions") == ["R1 and R2: Top side, 0.600 mm deep"]
  expect section_of(tab, "Packages") == [
    "603: 1.6 × 0.8 mm, from Acme's table, the same as 0603",
    "RESC1608X55N: 1.6 × 0.8 mm, from Acme's table, the same as 0603",
    "SOT23_BEC: 2.9 × 2.4 mm, from Acme's table, the same as SOT-23, swapped",
    "0603: 1.6 × 0.8 mm, standard",
  ]

  if reloads {
    tab.reload()
    expect text_of(tab, "#customer") == "No customer"
  }

  paste(tab, odd_names)
  show_sizes(tab)
  expect text_of(tab, "#customer") == "No customer" and text_of(tab, ".part.body") == "C1"
  expect text_of(tab, "#packages h2") == "Editing your own table"
  choose(tab, "Acme")
  expect tab.count(css(".part.body")) == 4
}

// Leaves Kyoto chosen, whose 0603 is metric.
fn open_with_kyoto(was_saved_before: Bool) -> BrowserTab {
  tab = open_with(two_chips)
  confirm(tab, "Millimeters")
  show_sizes(tab)
  if was_saved_before {
    tab.store(
      :local,
      "package-sizes",
      `{"entries":[{"name":"USB-C","width":8.940,"height":7.300}]}`,
    )
  } else {
    give_size(tab, "USB-C", "8.94", "7.3")
  }

  add_customer(tab, "Acme")
  add_customer(tab, "Kyoto")
  give_size(tab, "0603", "0.6", "0.3")
  tab
}

test "one customer's sizes change nothing for another, or for none" {
  tab = open_with_kyoto(each(false, true))
  for name in ["Acme", "No customer", "Kyoto"] {
    choose(tab, name)
    collisions: List<Text> = if name == "Kyoto" {
      []
    } else {
      ["R1 and R2: Top side, 0.600 mm deep"]
    }

    expect section_of(tab, "Collisions") == collisions
    expect ["Acme", "Kyoto"].all(other => saved_report(tab).contains(other) == (other == name))
    expect outline_of(tab, 4) == usb_outline
    expect text_of(tab, "#units-label") == "Millimeters, confirmed"
  }
}

test "a customer's half-filled line hides the engineer's size until it's reset" {
  tab = open_with_kyoto(false)
  expect tab.is_disabled("Reset USB-C")
  enter(tab, "USB-C along Y", "")
  expect text_of(tab, ".part.cross") == "J1" and size_shown(tab, "USB-C") == "8.94 by blank"
  expect section_of(tab, "Packages").first() == "USB-C: no size, from Kyoto's table"
  for name in ["Acme", "No customer"] {
    choose(tab, name)
    expect outline_of(tab, 4) == usb_outline
  }

  choose(tab, "Kyoto")
  tab.click("Reset USB-C")
  expect section_of(tab, "Packages").first() == "USB-C: 8.94 × 7.3 mm, the engineer's own"
}

test "a blank or repeated customer is refused" {
  (name, reason) =
    each((" kyoto ", "Kyoto is already a customer."), (" \u{3000}", "A customer needs a name."))
  tab = open_with_kyoto(false)
  add_customer(tab, name)
  expect text_of(tab, "dialog [role=alert]") == reason
  tab.click("Cancel")
  expect text_of(tab, "#customers option") == "No customer | Acme | Kyoto"
  expect size_shown(tab, "0603") == "0.6 by 0.3"
}

test "deleting a customer asks first, and takes their table with them" {
  tab = open_with_kyoto(false)
  tab.click("Delete customer")
  tab.click("Cancel")
  expect text_of(tab, "#customer") == "Customer: Kyoto" and text_of(tab, ".part.colliding") == ""

  delete_chosen(tab)
  expect text_of(tab, "#customer") == "No customer" and text_of(tab, ".part.colliding") == "R1 | R2"
  expect text_of(tab, "#customers option") == "No customer | Acme"
  add_customer(tab, "Kyoto")
  expect text_of(tab, "#packages td .badge") == "Yours | Standard"
}

test "links can loop for one customer alone, and a reason says where they end" {
  tab = open_sizes("Ref,Package,X,Y,Rot,Side\nU1,P1,0,0,0,top\nU2,P2,20,15,0,top")
  give_size(tab, "P2", "4", "2")
  make_same_as(tab, "P1", "P2")
  add_customer(tab, "Acme")
  make_same_as(tab, "P2", "P1")
  expect text_of(tab, ".part.cross") == "U1 | U2"
  expect section_of(tab, "Rows") == [
    "Line 2, U1: “P1” leads to links that loop, so a cross marks its position.",
    "Line 3, U2: “P2” leads to links that loop, so a cross marks its position.",
  ]

  choose(tab, "No customer")
  expect ["P1", "P2"].all(name => size_shown(tab, name) == "4 by 2")
  tab.click("Reset P2")
  expect text_of(tab, ".part.cross") == "U1 | U2"
  expect section_of(tab, "Rows").first()
    == "Line 2, U1: “P1” leads to “P2”, which has no size, so a cross marks its position."
  expect section_of(tab, "Packages")
    == ["P1: no size, the engineer's own, the same as P2", "P2: no size"]
}

test "choosing a customer keeps the flip, the columns and the units' label" {
  tab = open_with("{two_chips}\nC1,0603,-12,8,0,bottom")
  tab.click("File")
  tab.type("Name", "Package")
  tab.click("Findings")
  tab.click("X negated")
  if each(false, true) { tab.click(css("#units header button")) }
  before = saved_report(tab)
  show_sizes(tab)
  add_customer(tab, "Acme")
  expect saved_report(tab).replace("\n  Customer: Acme", "") == before
}

test "a sample leaves nobody chosen, but a file that's refused changes nothing" {
  tab = open_with_kyoto(false)
  drop(tab, "empty.csv", " ")
  expect text_of(tab, "#customer") == "Customer: Kyoto"
  tab.click("Samples")
  tab.click("Sample: a clean LED ring")
  expect text_of(tab, "#customer") == "No customer"
}

test "two tabs share their customers, and each has its own choice" {
  (first, second) = (open_with_kyoto(false), open_with(two_chips))
  show_sizes(second)
  expect text_of(second, "#customer") == "No customer"
  choose(second, "Kyoto")
  first.type("USB-C along X", "9")
  enter(second, "USB-C along Y", "6")
  first.press("enter")
  expect [first, second].all(tab => size_shown(tab, "USB-C") == "9 by 6")

  // What was being typed for Kyoto mustn't land in the engineer's own table.
  first.type("0603 along X", "0.7")
  delete_chosen(second)
  first.press("enter")
  add_customer(second, "Kyoto")
  expect text_of(first, "#customer") == "No customer" and size_shown(first, "0603") == "1.6 by 0.8"
}

test "a length that's being typed as a file is dropped stays out of the engineer's own table" {
  tab = open_with_kyoto(false)
  tab.type("0603 along X", "0.7")
  drop(tab, "next.csv", two_chips)
  show_sizes(tab)
  expect text_of(tab, "#customer") == "No customer" and size_shown(tab, "0603") == "1.6 by 0.8"
}
