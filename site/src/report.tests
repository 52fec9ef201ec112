import test_tabs { BrowserTab, css }
import ./page_helpers { enter, give_size, open_with, saved_report, section_of, show_sizes, text_of }

with test_tabs

test "the report has every finding, and calls the units inferred until they're confirmed" {
  tab = open_with("""
    Ref,Package,X,Y,Rot,Side
    R1,1206,0,0,0,top
    R2,1206,3,0,0,top
    R3,1206,20,0,0,top
    R3,1206,20,10,0,top
    R4,1206,5,5,,top
    """)
  expect saved_report(tab) == """
    Placement file report: Pasted text

    Units: Millimeters, inferred
      Millimeters fit far better than the others.
      Millimeters: board, at least 23.2 × 11.6 mm (plausible); parts overlapping 2 of 4 (doubtful); area covered 7.6% (plausible)
      Inches: board, at least 511 × 256 mm (doubtful); parts overlapping 0 of 4 (plausible); area covered under 0.1% (implausible)
      Mils: board, at least 3.7 × 1.9 mm (implausible); parts overlapping 4 of 4 (impossible); area covered 298% (implausible)

    Underside: Not compared
      Mirroring can only be judged with parts on both sides.
      Checked with positions “As written”, and rotations as seen from above.

    Collisions: 2 parts collide, in 1 pair. 1 row has no outline, and couldn't be checked.
      R1 and R2: Top side, 0.200 mm deep

    Repeated names: 1
      R3: Lines 4 (top), 5 (top)

    Rows: Outlines are drawn for 4 of 5 rows. The file also has 1 line of headings or comments.
      Line 6, R4: Its rotation is blank.

    Packages: 1
      1206: 3.2 × 1.6 mm, standard

    Columns:
      Name is read from column 1, “Ref”.
      Package is read from column 2, “Package”.
      X is read from column 3, “X”.
      Y is read from column 4, “Y”.
      Rotation is read from column 5, “Rot”.
      Side is read from column 6, “Side”.

    Notes: 1
      Line 1: “Ref,Package,X,Y,Rot,Side”

    """

  tab.click("Confirm millimeters")
  expect saved_report(tab).lines()[2] == "Units: Millimeters, confirmed"
}

test "the report counts the rows above the headings, and those that start with #" {
  tab = open_with("""
    R1,0603,0,0,0,top
    R2,0603,5,?,0,top
    Ref,Package,X,Y,Rot,Side
    #REF!,0603,10,5,0,top
    #R3,0603,15,5,0,top
    R4,0603,20,10,0,top
    # End
    """)
  expect text_of(tab, ".part.body") == "R1 | #REF! | R4"
  expect saved_report(tab).cut_text("Rows: ").1 == """
    Outlines are drawn for 3 of 5 rows. The file also has 2 lines of headings or comments.
      Line 2, R2: Its Y position, “?”, can't be read as a number.
      Line 5: It starts with “#”, so it seems to be commented out.

    Packages: 1
      0603: 1.6 × 0.8 mm, standard

    Columns:
      Name is read from column 1, “Ref”.
      Package is read from column 2, “Package”.
      X is read from column 3, “X”.
      Y is read from column 4, “Y”.
      Rotation is read from column 5, “Rot”.
      Side is read from column 6, “Side”.

    Notes: 2
      Line 3: “Ref,Package,X,Y,Rot,Side”
      Line 7: “# End”

    """
}

test "the report says what was assumed and chosen, and which parts had no size" {
  tab = open_with("R1,2512,10,10,0,top\nR2,2512,40,30,0,top\nJ1,USB,-20,20,0,bottom")
  tab.click("X negated")
  tab.click("Underside rotations are as seen from below")
  expect saved_report(tab).cut_text("Underside: ").1 == """
    Looks mirrored
      “X negated” puts 1 of 1 underside parts within the top side's area, against 0 as written.
      Checked with positions “X negated”, and rotations as seen from below.

    Collisions: No outlines collide. 1 row has no outline, and couldn't be checked.

    Repeated names: 0

    Rows: Outlines are drawn for 2 of 3 rows.
      With no headings, the columns were taken as name, package, X, Y, rotation and side.
      Line 3, J1: “USB” has no size in the table, so a cross marks its position.

    Packages: 2
      USB: no size
      2512: 6.3 × 3.2 mm, standard

    Columns:
      Name is read from column 1.
      Package is read from column 2.
      X is read from column 3.
      Y is read from column 4.
      Rotation is read from column 5.
      Side is read from column 6.

    Notes: 0

    """
}

test "the report says that the columns were assumed, even once a side has been given" {
  tab = open_with("R1 10 20 90 0603\nR2 30 25 0 0603")
  tab.click("Check the columns")
  tab.type("Every part is on", "Bottom")
  expect saved_report(tab)
    .contains("With no headings, the columns were taken as name, package, X, Y and rotation.")
}

test "2,000 sound rows and one that's commented out are counted in one style" {
  set_time_limit(120s)
  grid = List.filled_by(2000, i => "R{i + 1},0603,{i % 50 * 3},{i / 50 * 3},0,top\n")
  tab = open_with("Ref,Package,X,Y,Rot,Side\n{grid.join("")}#R0,0603,20,15,0,top")
  expect saved_report(tab).contains("Outlines are drawn for 2,000 of 2,001 rows.")

  // Sorting twice brings the last line to the top.
  tab.click("Rows")
  for _ in 0..2 { tab.click(css("#rows th button", text: "Line")) }
  expect tab.texts(css("#rows td .badge")).first() == "Not placed"
  expect tab.texts(css("#rows td small")).first()
    == "It starts with “#”, so it seems to be commented out."
}

fn has_four_digits_in_a_row(text: Str) -> Bool {
  text.bytes.map(byte => if byte.is_digit() { u8('9') } else { byte }).contains("9999")
}

test "no sentence has a count without its commas, on the page or in the report" {
  set_time_limit(180s)

  // These are a heap of 1,100 capacitors under a chip, once they're flipped. If 200 more stay
  // outside, that's too few to be sure of.
  (x, outside) = each(("-20", 0), ("80", 0), ("-20", 200))
  rows: List<Text> = [
    "R1,SOT23,0mm,0mm,0,top\nR2,SOT23,100mm,50mm,0,top\nU1,DPAK,20mm,20mm,0,top\n",
    "C1,SOT23,{x}mm,20mm,0,bottom\n".repeat(1100),
    "C2,SOT23,-150mm,20mm,0,bottom\n".repeat(outside),
    List.filled_by(2000, i => "J{i / 2},P{i / 2},50mm,30mm,0,top\n").join(""),
    "# A note\n".repeat(1000),
  ]
  tab = open_with(rows.join(""))
  tab.click("Show C1")

  // The number of a line isn't a count.
  report = saved_report(tab)
  sentences = tab.texts(css(".verdict, .fact, figcaption, .stage footer > span, .badge"))
    + report.lines().filter(line => not line.contains("Line")).map(line => Text(line))
  expect sentences.filter(sentence => has_four_digits_in_a_row(sentence)) == []
}

test "the report gives the sizes and columns that it used, and quotes each note" {
  tab = open_with("""
    U1 SOT-23 ? ? 0 top
    Ref Package X Y Rot Side
    R1 0603 10 5 0 top
    R2 0603 14 5 0 top
    J1 USB-C 20 15 0 top
    J2 HDR 30 15 0 top
    """)
  show_sizes(tab)
  give_size(tab, "USB-C", "8.94", "7.3")
  expect section_of(tab, "Packages")
    == ["HDR: no size", "USB-C: 8.94 × 7.3 mm, the engineer's own", "0603: 1.6 × 0.8 mm, standard"]
  expect section_of(tab, "Columns") == [
    "Name is read from column 1, “Ref”.",
    "Package is read from column 2, “Package”.",
    "X is read from column 3, “X”.",
    "Y is read from column 4, “Y”.",
    "Rotation is read from column 5, “Rot”.",
    "Side is read from column 6, “Side”.",
  ]
  expect section_of(tab, "Notes")
    == ["Line 1: “U1 SOT-23 ? ? 0 top”", "Line 2: “Ref Package X Y Rot Side”"]
}

test "a package is given once however it's spelled, as it's been edited, and only if it's placed" {
  tab = open_with("""
    Q1,SOT-23,0,0,0,top
    Q2,sot-23,9,0,0,bottom
    R1,0603,0,9,0,top
    R2,0805,9,9,0,top
    R3,1206,?,9,0,top
    R4,,5,5,0,top
    """)
  show_sizes(tab)
  enter(tab, "0603 along X", "2")
  enter(tab, "0805 along Y", "")
  expect section_of(tab, "Packages")
    == ["0603: 2 × 0.8 mm, the engineer's own", "0805: no size", "SOT-23: 2.4 × 2.9 mm, standard"]
}

test "the report has the columns that were chosen, and a side for the whole file while it's used" {
  tab = open_with("Ref,X,Y,Rot,,Pad X,Face\nR1,1,2,0,0603,3,top")
  tab.click("File")
  tab.type("X", "Pad X")
  tab.type("Every part is on", "Bottom")
  expect section_of(tab, "Columns") == [
    "Name is read from column 1, “Ref”.",
    "Package has no column.",
    "X is read from column 6, “Pad X”.",
    "Y is read from column 3, “Y”.",
    "Rotation is read from column 4, “Rot”.",
    "Side has no column, and was given as bottom for the whole file.",
  ]

  tab.type("Side", "Face")
  expect section_of(tab, "Columns").last() == "Side is read from column 7, “Face”."
}

table Kind  | text: Str {
  sound     | "R1,0603,1,2,0,top"
  unsized   | "J1,USB,1,2,0,bottom"
  flawed    | "R2,0603,?,2,0,top"
  doubtful  | "R3,0603,\"1,250\",2.5,\"0,5\",top"
  commented | "#R4,0603,1,2,0,top"
  damaged   | "U1 SOT-23 ? ? 0 top"
  headings  | "Ref,Package,X,Y,Rot,Side"
  comment   | " # End"
  empty     | ",,,,,"
  blank     | " "
}

test "each line that isn't blank has an outline, or else is in the report once" {
  // Each kind of line comes both above the first headings and below them, or else there are none.
  others = Kind.all.filter(kind => kind != :headings)
  kinds = each(others + [Kind.headings] + others + [Kind.headings], others)
  lines = kinds.map(kind => Text(kind.text))
  tab = open_with(lines.join("\n"))
  listed = section_of(tab, "Rows") + section_of(tab, "Notes")
  for i, line in lines {
    outlines = tab.count(css(".stage [data-line='{i + 1}'] .outline"))
    mentions = listed.count(
      entry => entry.starts_with("Line {i + 1}:") or entry.starts_with("Line {i + 1},")
    )
    expect (line, outlines + mentions) == (line, Int(not line.is_blank()))
  }
}

test "with no customer, the engineer's copy of a standard size is reported as standard" {
  tab = open_with("R1,0603,0,0,0,top")
  show_sizes(tab)
  enter(tab, "0603 along X", "2")
  enter(tab, "0603 along X", "1.6")
  expect section_of(tab, "Packages") == ["0603: 1.6 × 0.8 mm, standard"]
  expect text_of(tab, "#packages td .badge") == "Yours" and tab.is_enabled("Reset 0603")
}
