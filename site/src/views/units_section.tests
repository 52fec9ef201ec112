import test_tabs { css }
import ../page_helpers { open_with, outline_of, paste, text_of }

with test_tabs

// Each part is 3.2 by 1.6 mm. Read as millimeters, R1 and R2 overlap, and R3 is clear of both.
const three_parts = "R1,1206,0,0,0,top\nR2,1206,1,0,0,top\nR3,1206,1,2,0,top"

test "each unit shows the board size, overlaps and coverage that it implies" {
  tab = open_with(three_parts)
  expect text_of(tab, "[data-unit=millimeter] b") == "4.2 × 3.6 mm | 2 of 3 | 102%"
  expect text_of(tab, "[data-unit=inch] b") == "28.6 × 52.4 mm | 0 of 3 | 1.0%"
  expect text_of(tab, "[data-unit=mil] b") == "3.2 × 1.7 mm | 3 of 3 | 288%"
  expect tab.count(css("[data-unit=inch] .rating-fine")) == 3
    and tab.count(css(".rating-fine")) == 3
  expect text_of(tab, "#units .verdict") == "Inches fit far better than the others."
}

test "trying a unit redraws the board, and doesn't confirm it" {
  tab = open_with(three_parts)
  expect outline_of(tab, 2) == "M23.8,0.8 27,0.8 27,-0.8 23.8,-0.8Z"
  tab.click("Millimeters")
  expect outline_of(tab, 2) == "M-0.6,0.8 2.6,0.8 2.6,-0.8 -0.6,-0.8Z"
  expect text_of(tab, "#units-label") == "Millimeters on trial, inches inferred"
  tab.click("Confirm millimeters")
  expect text_of(tab, "#units-label") == "Millimeters, confirmed"
}

test "a confirmation ends when it's withdrawn, another unit is tried, or a file is opened" {
  tab = open_with(three_parts)
  tab.click("Confirm inches")
  tab.click("Withdraw confirmation")
  expect text_of(tab, "#units-label") == "Inches, inferred"
  tab.click("Confirm inches")
  tab.click("Mils")
  expect text_of(tab, "#units-label") == "Mils on trial, inches inferred"
  tab.click("Confirm mils")
  paste(tab, three_parts)
  expect text_of(tab, "#units-label") == "Inches, inferred" and tab.is_checked("Inches")
}

test "units that the file mentions are evidence, and not a confirmation" {
  tab = open_with("# Unit = inches\n{three_parts}")
  expect tab.texts(css("[data-unit=inch] b")).last() == "inches"
  expect text_of(tab, "#units-label") == "Inches, inferred"
}

test "the evidence counts the same overlaps as the drawing, whichever way the underside turns" {
  tab = open_with(
    "C1,1206,0,0,45,bottom\nC2,1206,2,2,45,bottom\nC3,1206,20,9,0,bottom\nC4,1206,0,9,0,bottom"
  )
  for expected in ["2", "0"] {
    expect tab.texts(css("[data-unit=millimeter] b"))[1] == "{expected} of 4"
    expect tab.texts(css("#summary b"))[1] == expected
    tab.click("Underside rotations are as seen from below")
  }
}

test "no control but the Confirm button confirms the units, or withdraws a confirmation" {
  set_time_limit(120s)
  label = each("Inches, inferred", "Inches, confirmed")
  tab = open_with("{three_parts}\nR3,1206,1,1,0,bottom")
  if label == "Inches, confirmed" { tab.click("Confirm inches") }

  // Only a press counts.
  tab.hover(css("#units header button"))
  tab.focus(css("#units header button"))

  controls: List<Text> = [
    css("#summary :first-child > b"),
    css("#units summary"),
    "X negated",
    "Underside rotations are as seen from below",
    "Show R3",
    "Clear the selection",
    "Turn over",
    "Save report",
    "Paste rows",
    "Cancel",
    "Package sizes",
    "Swap X and Y of 1206",
    "Reset 1206",
    "Export",
    "Add a customer",
    "Cancel",
    "Make 1206 the same as another",
    "With X and Y swapped",
    "Cancel",
    "Include those not in this file",
    "Rows",
    css("#rows button", text: "R1"),
    "Findings",
    "Check the columns",
  ]
  for control in controls {
    tab.click(control)
    expect (control, text_of(tab, "#units-label")) == (control, label)
  }
}

test "collisions are those of the unit that's drawn, and never reach the other side" {
  tab = open_with("{three_parts}\nC1,1206,1,1,0,bottom")
  expect text_of(tab, ".part.colliding") == ""
  tab.click("Millimeters")
  expect text_of(tab, ".part.colliding") == "R1 | R2"
  tab.click("Mils")
  expect text_of(tab, ".part.colliding") == "R1 | R2 | R3"
}

// Three capacitors lie side by side on a diagonal, on an underside that's written from below.
const slanted = """
  U1,1206,0,0,0,top
  U2,1206,20,12,0,top
  C1,1206,-5,5,135,bottom
  C2,1206,-6.5,3.5,135,bottom
  C3,1206,-8,2,135,bottom
  """

test "an underside that's been put right doesn't count against the units" {
  tab = open_with(slanted)
  tab.click("X negated")
  tab.click("Underside rotations are as seen from below")
  expect text_of(tab, ".part.colliding") == ""
  expect text_of(tab, "#units .verdict") == "Millimeters fit far better than the others."
}

test "the evidence for the unit in use is about the board that's drawn, whatever is chosen" {
  set_time_limit(120s)
  tab = open_with(slanted)
  for (label, name) in [("Inches", "inch"), ("Mils", "mil"), ("Millimeters", "millimeter")] {
    tab.click(label)
    for flip in ["X negated", "Y negated", "Flipped in X", "Flipped in Y", "As written"] {
      tab.click(flip)
      for _ in 0..2 {
        colliding = tab.count(css(".part.colliding"))
        expect tab.texts(css("[data-unit={name}] b"))[1] == "{colliding} of 5"
        expect tab.attribute(css("[data-unit={name}] .on-bottom:not(.dots)"), "d")
          == tab.attribute(css("#side-top .far-side"), "d")
        tab.click("Underside rotations are as seen from below")
      }
    }
  }
}

// As millimeters, these are two pairs that collide. As inches, they're far apart.
const marked_mm = """
  Ref,Package,X,Y,Rot,Side
  R1,0603,1mm,1mm,0,top
  R2,0603,2mm,1mm,0,top
  R3,0603,8mm,6mm,0,top
  R4,0603,9mm,6mm,0,top
  """

test "a file with mm after every position is drawn in millimeters, which are only inferred" {
  tab = open_with(marked_mm)
  expect text_of(tab, "#units-label") == "Millimeters, inferred"
  expect text_of(tab, "#collisions b") == "R1 and R2 | R3 and R4"
  expect text_of(tab, "#collisions small") == "Top side, 0.600 mm deep | Top side, 0.600 mm deep"
  expect text_of(tab, "#units .verdict")
    == "The file writes millimeters after every position, but inches fit better. Ask the customer."

  expect tab.count(css("#units .choice")) == 3
  tab.click("Inches")
  expect text_of(tab, "#units-label") == "Inches on trial, millimeters inferred"
  tab.click("Confirm inches")
  expect text_of(tab, "#units-label") == "Inches, confirmed"
}

test "mm in the headings, or after only some numbers, can be outweighed" {
  tab = open_with(
    each(
      marked_mm.replace("mm", "").replace("X,Y", "X(mm),Y(mm)"),
      marked_mm.replace("9mm,6mm", "9mm,6"),
    )
  )
  expect text_of(tab, "#units-label") == "Inches, inferred"
  expect text_of(tab, "#units .verdict")
    == "No unit fits well. Inches fit least badly. Ask the customer."
}
