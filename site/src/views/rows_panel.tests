import test_tabs { css }
import ../page_helpers { open_with, text_of }

with test_tabs

const mixed = """
  Ref,Package,X,Y,Rot,Side
  R1,2512,10,10.0625,90,top
  R2,2512,ten,10,0,top

  J1,USB,20,10,0,top
  #R3,2512,30,10,0,top
  R4,,25,15,0,top
  R5,2512,30,20,0,top
  # End
  """

test "each row that has no outline is listed with its reason" {
  tab = open_with(mixed)
  expect text_of(tab, "#undrawn .verdict")
    == "Outlines are drawn for 2 of 6 rows. The file also has 2 lines of headings or comments."
  expect text_of(tab, ".part.body") == "R1 | R5" and text_of(tab, ".part.cross") == "J1 | R4"
  expect text_of(tab, "#undrawn tbody tr > :nth-child(-n+2)") == "3 | R2 | 5 | J1 | 6 |  | 7 | R4"
  expect tab.texts(css("#undrawn td.wrap")) == [
    "Its X position, “ten”, can't be read as a number.",
    "“USB” has no size in the table, so a cross marks its position.",
    "It starts with “#”, so it seems to be commented out.",
    "It names no package, so a cross marks its position.",
  ]
}

test "the table of rows has every line that isn't blank, and leads to a part" {
  tab = open_with(mixed)
  tab.click("Rows")
  expect text_of(tab, "#rows td .badge")
    == "Not a row | Drawn | Not placed | No size | Not placed | No size | Drawn | Not a row"
  expect text_of(tab, "#rows tbody tr:nth-child(2) > :nth-child(n+3)")
    == "10 | 10.0625 | 90 | Top | Drawn"
  tab.click(css("#rows button", text: "R5"))
  expect text_of(tab, ".part.picked") == "R5"
}

test "the table of rows says which parts collide, and why a line wasn't read" {
  tab = open_with(
    "# Top\nR1,2512,10,10,0,top\nR2,2512,10,10,0,top\nR3,2512,10,10,0,bottom\nR4,2512,1,1,,top"
  )
  tab.click("Rows")
  expect text_of(tab, "#rows td .badge") == "Not a row | Collides | Collides | Drawn | Not placed"
  expect text_of(tab, "#rows td small")
    == "It's a comment. | 2512 | 2512 | 2512 | Its rotation is blank."
}

test "every undrawn row can be reached, however many there are" {
  tab = open_with("J,USB,1,1,0,top\n".repeat(60))
  var seen = tab.texts(css("#undrawn tbody tr > :first-child"))
  while seen.size < 60 {
    tab.click("Next page")
    seen.extend(tab.texts(css("#undrawn tbody tr > :first-child")))
  }

  expect seen == List.filled_by(60, i => "{i + 1}")
}
