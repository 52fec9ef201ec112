import test_tabs { BrowserTab, css, open_tab, wait }
import ./page_helpers {
  confirm, drop, open_dropped, open_rows, open_with, outline_of, paste, positions_file, saved_name,
  saved_positions, text_of, warnings,
}
import ./rules/helpers { headings, top_rows }

with test_tabs

test "inches are saved as millimeters, with a cross, under the open file's name" {
  rows = "R1,0603,0.5,0.25,90,top\nJ1,USB-C,1,-0.1,-90,top\nC1,0402,2,1,0,B"
  tab = open_dropped("{headings}\n{rows}", name: "Board.txt")
  confirm(tab, "Inches")
  expect saved_positions(tab) == positions_file([
    "R1,0603,12.7000,6.3500,90.0000,top",
    "J1,USB-C,25.4000,-2.5400,-90.0000,top",
    "C1,0402,50.8000,25.4000,0.0000,bottom",
  ])
  expect saved_name(tab) == "Board.txt positions in mm (underside doesn't line up).csv"
  expect text_of(tab, ".part.cross") == "J1"
  expect warnings(tab)
    == "The positions in Board.txt were saved. "
      + "The underside doesn't line up, and is unchanged, since no flip is chosen."
}

fn open_negated_mils() -> BrowserTab {
  tab = open_rows([
    "U1,SOT-23,1000,500,0,top",
    "C1,0603,-1000.1,500,270,bottom",
    "C2,0603,0,100,45,bottom",
  ])
  confirm(tab, "Mils")
  tab.click("X negated")
  tab
}

const negated_mils = positions_file([
  "U1,SOT-23,25.4000,12.7000,0.0000,top",
  "C1,0603,25.4025,12.7000,270.0000,bottom",
  "C2,0603,0.0000,2.5400,45.0000,bottom",
])

test "the flip is saved, and the rotations checkbox, turning over and zooming aren't" {
  tab = open_negated_mils()
  expect saved_positions(tab) == negated_mils
  tab.click("Underside rotations are as seen from below")
  expect saved_positions(tab) == negated_mils
  tab.click("Turn over")
  expect saved_positions(tab) == negated_mils
  tab.click(css("#figure-bottom [aria-label='Zoom in']"))
  expect saved_positions(tab) == negated_mils
}

test "the saved file opens as the same board, and saves the same again" {
  set_time_limit(120s)
  are_from_below = each(false, true)
  tab = open_negated_mils()
  if are_from_below { tab.click("Underside rotations are as seen from below") }
  outlines = [2, 3, 4].filter_map(line => outline_of(tab, line))
  drop(tab, "saved.csv", saved_positions(tab).bytes)
  confirm(tab, "Millimeters")
  if are_from_below { tab.click("Underside rotations are as seen from below") }
  expect text_of(tab, "#side-top .body") == "U1" and text_of(tab, "#side-bottom .body") == "C1 | C2"
  expect text_of(tab, "[data-flip=as_written] b").ends_with("| 1 of 2")
  expect tab.count(css(".part.colliding")) == 0
  expect [2, 3, 4].filter_map(line => outline_of(tab, line)) == outlines and outlines.size == 3
  expect saved_positions(tab) == negated_mils
}

test "a flip about the middle moves only the underside" {
  (flip, last) = each(
    ("Flipped in X", "C1,0603,45.0000,5.0000,0.0000,bottom"),
    ("Flipped in Y", "C1,0603,15.0000,25.0000,0.0000,bottom"),
  )
  tab = open_rows(["R1,0603,10,5,0,top", "R2,0603,50,25,0,top", "C1,0603,15,5,0,bottom"])
  confirm(tab, "Millimeters")
  tab.click(flip)
  expect saved_positions(tab) == positions_file([
    "R1,0603,10.0000,5.0000,0.0000,top",
    "R2,0603,50.0000,25.0000,0.0000,top",
    last,
  ])
}

test "decimal commas are saved as points, and a package with a comma is quoted" {
  tab = open_with("Ref;Package;X;Y;Rot;Side\nJ1;插座, 2P;1,5;2,25;90,5;顶层")
  confirm(tab, "Millimeters")
  expect saved_positions(tab) == positions_file([`J1,"插座, 2P",1.5000,2.2500,90.5000,top`])
}

test "parts that collide and repeat a name are saved, and a row that's left out is counted" {
  tab = open_rows(["R1,0603,10,5,0,top", "R1,0603,11,5,0,top", "R2,0603,?,5,0,top", "# revision B"])
  confirm(tab, "Millimeters")
  expect saved_positions(tab)
    == positions_file(["R1,0603,10.0000,5.0000,0.0000,top", "R1,0603,11.0000,5.0000,0.0000,top"])
  expect warnings(tab)
    == "The positions in Pasted text were saved. 1 row was left out, as Findings explains."
}

test "with no placed row, nothing can be saved" {
  tab = open_with(each("{headings}\nR2,0603,?,5,0,top", headings))
  expect tab.is_disabled("Save positions")
  paste(tab, "J1,USB,1,2,0,bottom")
  expect not tab.is_disabled("Save positions")
}

test "units that aren't confirmed are called inferred in the file's name and on the page" {
  (unit, x, label) = each(
    ("Mils", "0.0254", "mils, inferred"),
    ("Inches", "25.4000", "inches on trial, mils inferred"),
  )
  tab = open_rows(["R1,0603,1mil,0mil,0,top", "#R2,0603,9mil,0mil,0,top", "R3,0603"])
  tab.click(unit)
  expect saved_positions(tab) == positions_file(["R1,0603,{x},0.0000,0.0000,top"])
  expect saved_name(tab) == "Pasted text positions in mm (from {label}).csv"
  expect warnings(tab)
    == "The positions in Pasted text were saved. "
      + "2 rows were left out, as Findings explains. The units aren't confirmed: {label}."
  expect text_of(tab, "#units-label").lower_ascii() == label
}

test "positions that outgrow a file's limit are saved in full, with a warning" {
  set_time_limit(120s)
  name = "R".repeat(1_999_980)
  tab = open_dropped("{name},0603,1,2,0,top", name: "big.csv")
  confirm(tab, "Millimeters")
  expect saved_positions(tab) == positions_file(["{name},0603,1.0000,2.0000,0.0000,top"])
  expect warnings(tab)
    == "The positions in big.csv were saved. "
      + "The saved file has to be split before it's opened here. It's over 2 MB."
}

test "a position that's too large to read again is saved, with a warning" {
  tab = open_rows(["R1,0603,1e8,0,0,top"])
  confirm(tab, "Inches")
  expect saved_positions(tab) == positions_file(["R1,0603,2540000000.0000,0.0000,0.0000,top"])
  expect warnings(tab)
    == "The positions in Pasted text were saved. 1 part is too far out to be read here again."
}

test "on a phone, the button is beside Save report, and its warning fits" {
  set_time_limit(120s)
  width = each(320, 390)
  tab = open_tab("/")
  tab.resize(width, 800)
  drop(tab, "{"LongName".repeat(10)}.csv", "R1,0603,1,2,0,top".bytes)
  tab.click("Save positions")
  wait(1s)
  (report, button) = (tab.bounding_box("Save report"), tab.bounding_box("Save positions"))
  expect button.y == report.y and button.x + button.width <= F64(width)
  warning = tab.bounding_box(css("[data-kind=warning]"))
  expect warning.x >= 0.0 and warning.x + warning.width <= F64(width)
  expect not tab.overflows_horizontally(css("html"))
  expect not tab.overflows_horizontally(css("[data-kind=warning]"))
}

const mirrored_rows = "C1,0603,-15,5,0,bottom\nC2,0603,-30,20,0,bottom"
const displaced_rows = "C1,0603,215,205,0,bottom\nC2,0603,230,220,0,bottom"

test "an underside that's in doubt is saved unchanged, and the page and the name say so" {
  (rows, saved, doubt) = each(
    (mirrored_rows, "C1,0603,-15.0000,5.0000,0.0000,bottom", "looks mirrored"),
    (displaced_rows, "C1,0603,215.0000,205.0000,0.0000,bottom", "doesn't line up"),
  )
  tab = open_rows([top_rows, rows])
  confirm(tab, "Millimeters")
  expect saved_positions(tab).lines()[3] == saved
  expect saved_name(tab) == "Pasted text positions in mm (underside {doubt}).csv"
  expect warnings(tab)
    == "The positions in Pasted text were saved. "
      + "The underside {doubt}, and is unchanged, since no flip is chosen."
}

test "a mirrored underside is saved with no warning once its X is negated" {
  tab = open_rows([top_rows, mirrored_rows])
  confirm(tab, "Millimeters")
  tab.click("X negated")
  expect saved_positions(tab).lines()[3] == "C1,0603,15.0000,5.0000,0.0000,bottom"
  expect saved_name(tab) == "Pasted text positions in mm.csv" and warnings(tab) == ""
}

test "a flip about the middle is called approximate, beside any doubt of the units" {
  (flip, is_confirmed) = (each("Flipped in X", "Flipped in Y"), each(true, false))
  tab = open_rows([top_rows, "C1,0603,15,5,0,bottom"])
  if is_confirmed { confirm(tab, "Millimeters") }
  tab.click(flip)
  _ = saved_positions(tab)
  (from, unconfirmed) = if is_confirmed {
    ("", "")
  } else {
    (" (from millimeters, inferred)", "The units aren't confirmed: millimeters, inferred. ")
  }

  expect saved_name(tab) == "Pasted text positions in mm{from} (underside is approximate).csv"
  expect warnings(tab)
    == "The positions in Pasted text were saved. {unconfirmed}"
      + "The underside is approximate, being flipped about the middle of the top side's parts."
}

test "whatever the verdict and the flip, the page and the name doubt the underside just if due" {
  set_time_limit(120s)
  (rows, verdict) = each(
    (mirrored_rows, "Looks mirrored"),
    (displaced_rows, "Doesn't line up"),
    ("C1,0603,15,5,0,bottom", "Can't tell"),
    (
      "U1,LQFP-48,15,10,0,top\nC1,0402,14,9,0,bottom\nC2,0402,16,9,0,bottom\nC3,0402,15,11,0,bottom",
      "Lines up",
    ),
    ("C1,0603,?,5,0,bottom", "Not compared"),
  )
  flips: List<Text> = ["As written", "X negated", "Y negated", "Flipped in X", "Flipped in Y"]
  tab = open_rows([top_rows, rows])
  confirm(tab, "Millimeters")
  expect text_of(tab, "#mirroring .badge") == verdict
  for flip in flips.first_items(if verdict == "Not compared" { 1 } else { 5 }) {
    if flip != "As written" { tab.click(flip) }
    _ = saved_positions(tab)
    for doubt in ["looks mirrored", "doesn't line up", "is approximate"] {
      is_due = if doubt == "is approximate" {
        flip.starts_with("Flipped")
      } else {
        flip == "As written" and verdict.lower_ascii() == doubt
      }

      said = [saved_name(tab), warnings(tab)].map(text => text.contains("underside {doubt}"))
      expect (flip, doubt, said) == (flip, doubt, [is_due, is_due])
    }

    // This lets the warning go.
    wait(20s)
  }
}

test "several cautions make one warning, and each doubt is in the file's name" {
  tab = open_dropped("{headings}\n{top_rows}\nR3,0603,?,5,0,top\nC1,0603,1e8,5,0,bottom")
  tab.click("Inches")
  tab.click("Flipped in X")
  expect saved_positions(tab).ends_with("\r\nC1,0603,-2539998476.0000,127.0000,0.0000,bottom\r\n")
  expect saved_name(tab)
    == "f.csv positions in mm (from inches on trial, millimeters inferred) (underside is approximate).csv"
  expect warnings(tab)
    == "The positions in f.csv were saved. 1 row was left out, as Findings explains. "
      + "The units aren't confirmed: inches on trial, millimeters inferred. "
      + "The underside is approximate, being flipped about the middle of the top side's parts. "
      + "1 part is too far out to be read here again."
}
