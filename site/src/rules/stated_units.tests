// Which unit is kept where a file's rows state several, and what becomes of the other rows.
import test_tabs { BrowserTab, css }
import ../page_helpers {
  confirm, drop, listing_of, open_dropped, open_rows, open_with, paste, positions_file,
  saved_positions, text_of, unit_mentioned, warnings,
}
import ./helpers { headings, kept_unit_of, outcomes, rows_of, saved_top, top_rows }
import ./layout_helpers { Layout, is_part, shuffled }

test "a row in another unit than the rest isn't drawn at the wrong scale" {
  expect outcomes("R1,0603,1mm,2mm,0,top\nR2,0603,3mm,2mm,0,top\nR3,0603,90mil,2mil,0,top")
    == ["1.000", "3.000", "Its position is marked “mil”, unlike the rest of the file."]
}

test "a row behind a # is listed, and has no say in the others' units" {
  reason = "It starts with “#”, so it seems to be commented out."
  expect outcomes("#R1,0603,1mil,2mil,0,top\n #R2,0603,3mil,2mil,0,top\nR3,0603,7mm,2mm,0,top")
    == [reason, reason, "7.000"]
}

test "a second file in inches isn't drawn in the first's millimeters" {
  expect outcomes("""
    ## Unit = mm, Angle = deg.
    # Ref Package PosX PosY Rot Side
    R1 0603 7 2 0 top
    ## Unit = inches, Angle = deg.
    # Ref Package PosX PosY Rot Side
    C1 0603 0.5 0.5 0 bottom
    """)
    == ["7.000", "Line 4 gives it “in”, unlike the rows above that. Open that file by itself."]
}

test "a file that contradicts itself above its rows, or in one, is still one file" {
  expect outcomes("""
    Units: mm
    Ref,Package,X (mil),Y (mil),Rot,Side,Note
    R1,0603,7,2,0,top,Unit: inch
    R2,0603,7,2,0,top,
    """)
    == ["7.000", "7.000"]
}

test "a plain row isn't drawn under a mention that the first row's own unit overrides" {
  expect outcomes("# Unit = inches\n{headings}\nR1,0603,7mm,2mm,0,top\nR2,0603,1,2,0,top")
    == ["7.000", "Line 1 gives it “in”, unlike the first row."]
}

test "a row that's commented out or has no position doesn't settle the unit" {
  row = each("#R1,0603,1,2,0,top", "R1,0603,1,?,0,top")
  expect outcomes("# Unit = inch\n{headings}\n{row}\n# Unit = mm\nR2,0603,7,2,0,top")[1] == "7.000"
}

test "a row with another unit and a second flaw is listed for whichever comes first" {
  marked_mil = "Its position is marked “mil”, unlike the rest of the file."
  later_file = "Line 3 gives it “in”, unlike the rows above that. Open that file by itself."
  (rows, reason) = each(
    ("R2,0603,1mil,?,0,top", marked_mil),
    ("R2,0603,1mil,2in,0,top", marked_mil),
    ("R2,0603,1mm,2mil,?,top", marked_mil),
    ("R2,0603,?,2mil,0,top", "Its X position, “?”, can't be read as a number."),
    ("R2,0603,1mil,2mil,0", "It has 5 cells, and the file has 6 columns."),
    ("# Unit = in\nR2,0603,?,2,0", later_file),
    ("# Unit = in\nR2,\"0603,1in,2mil,0,top", later_file),
    ("# Unit = in\nR2,\"0603,1mm,2,0,top", "A quotation mark isn't closed."),
    (
      "# Unit = in\nR2,0603,\"1,250mm\",2,0,top",
      "Its X position, “1,250mm”, can't be read as a number.",
    ),
  )
  expect outcomes("{headings}\nR1,0603,7mm,2mm,0,top\n{rows}") == ["7.000", reason]
}

// Generated files, whose rows' units are known.

table Place | text: Str {
  comment   | "# Unit = _"
  bare_line | "Units used: _"
  heading   | "Ref,Package,X (_),Y (_),Rot,Side"
  y_heading | "Ref,Package,X,Y (_),Rot,Side"
  last_cell | "Ref,Package,X,Y,Rot,Side,Unit: _"
}

table Marking | position: Str {
  both        | "1_,2_"
  x_only      | "1_,2"
  y_only      | "1,2_"
}

type Entry = mention(Unit, Place) | plain_row | marked_row(Unit, Marking) | more_headings
type Entries = List<Entry> where it.size <= 8

fn Entry.text(self) -> Text {
  match self {
    :mention(unit, place) => place.text.replace("_", unit.symbol)
    :plain_row => "Q1,0603,1,2,0,top"
    :marked_row(unit, marking) => "Q1,0603,{marking.position.replace("_", unit.symbol)},0,top"
    :more_headings => headings
  }
}

fn file_of(entries: [Entry]) -> Text {
  "{headings}\n{entries.map(entry => entry.text()).join("\n")}"
}

// The unit after a row's numbers, or else the latest mention above it.
fn stated_on(entries: [Entry], line: Int) -> Unit? {
  if entries[line - 2] is :marked_row(unit, _) { return unit }
  for _, entry in reverse entries[..line - 2] {
    if entry is :mention(unit, _) { return unit }
  }

  none
}

fn drawn_lines(file: Str) -> List<Int> {
  rows_of(file).filter(row => row.content is :part(_)).map(row => row.line.number)
}

test "all the drawn rows that state a unit state the same one, which is the evidence" (
  entries: Entries,
) {
  file = file_of(entries)
  for line in drawn_lines(file) {
    if stated_on(entries, line) is some(unit) { expect kept_unit_of(file) == unit }
  }
}

// Expects the rows that state this unit to be drawn, with any that state none, and no others.
fn expect_kept(entries: [Entry], unit: Unit?) {
  var kept = List<Int>()
  for i, entry in entries {
    stated = stated_on(entries, i + 2)
    if entry is :plain_row | :marked_row(_, _) and (stated is none or stated == unit) {
      kept.push(i + 2)
    }
  }

  expect drawn_lines(file_of(entries)) == kept
}

test "a first row that goes by a mention stays, with every row that agrees with it" (
  unit: Unit,
  place: Place,
  rest: Entries,
) {
  expect_kept([Entry.mention(unit, place), :plain_row] + rest, unit)
}

test "a first row with a unit after its numbers stays, if the next goes by a mention" (
  first: Unit,
  marking: Marking,
  second: Unit,
  place: Place,
  rest: Entries,
) {
  expect_kept([Entry.marked_row(first, marking), :mention(second, place), :plain_row] + rest, first)
}

type Units = List<Unit> where 1 <= it.size <= 7

fn marked_rows(units: [Unit]) -> List<Entry> { units.map(unit => Entry.marked_row(unit, :both)) }

test "where only the units after numbers disagree, the usual one stays, or the first of a tie" (
  units: Units,
  mentioned: Unit?,
) {
  usual = units.first_where(
    unit => Unit.all.all(other => units.count(it => it == other) <= units.count(it => it == unit))
  )
  start = if mentioned is some(unit) { Entry.mention(unit, :comment) } else { :more_headings }
  expect_kept([start] + marked_rows(units), usual)
}

test "a mention that agrees with the usual unit leaves it, and any other leaves the first" {
  (mentioned, kept) = each((Unit.millimeter, Unit.millimeter), (:inch, :mil), (:mil, :mil))
  rows = marked_rows([Unit.mil, :millimeter, :millimeter])
  expect_kept(rows + [Entry.mention(mentioned, :comment), :plain_row], kept)
}

test "of two files that both mention their units and write them, the first stays" {
  first = [Entry.mention(:mil, :heading)] + marked_rows([Unit.mil])
  expect_kept(first + [Entry.mention(:inch, :heading)] + marked_rows([Unit.inch, :inch]), Unit.mil)
}

test "with no mention, a unit is a stray unless it's after more numbers than are plain" {
  (marked, plain, kept) = each((1, 1, none), (1, 2, none), (2, 1, some(Unit.mil)))
  expect_kept(
    marked_rows(List.filled(marked, Unit.mil)) + List.filled(plain, Entry.plain_row),
    kept,
  )
}

// A file of one part, which mentions its unit above the headings or in one of them.
fn file_in(unit: Unit, layout: Layout, number: Int) -> Text {
  top = match each(0..3) {
    0 => "## Unit = {unit.symbol}, Angle = deg.\n# {layout.headings()}"
    1 => "Units used: {unit.symbol}\n{layout.headings()}"
    else => "# Placements\n{layout.headings().replace("X", "X({unit.symbol})")}"
  }

  "{top}\n{layout.row(number)}\n"
}

test "of files that are joined, a part is drawn just if it's in the first's units" {
  layout = Layout { order: shuffled(1), mark: each(",", ";", "\t", " ") }
  (first, second) = (each(Unit.all), each(Unit.all))
  rows = rows_of(file_in(first, layout, 1) + file_in(second, layout, 2))
    .filter(row => row.line.number % 3 == 0)
  expect is_part(rows[0], 1)
  expect if first == second { is_part(rows[1], 2) } else { rows[1].content is :flawed(_) }
}

// On the page.

const inch_row = "C1,0603,1,0.5,0,bottom"

test "a joined file in inches isn't saved in millimeters, however the two say so" with test_tabs {
  set_time_limit(120s)
  (first, second, mark) = each(
    ("# 单位：毫米", "# 单位：英寸", ","),
    ("# Unit：mm", "# Unit：inch", ","),
    ("# Units: mm.", "# Units: inches.", ","),
    ("# (Unit: mm)", "# (Unit: inch)", ","),
    (`"Units used: mm"`, `"Units used: inches"`, ","),
    ("Units used: mm;;;;;", "Units used: inches;;;;;", ";"),
  )
  file = "{first}\n{headings}\n{top_rows}\n{second}\n{headings}\n{inch_row}".replace(",", mark)
  tab = open_with(file)
  confirm(tab, "Millimeters")
  expect saved_positions(tab) == positions_file(saved_top)
  expect listing_of(tab, 7)
    == "Line 5 gives it “in”, unlike the rows above that. Open that file by itself."

  paste(tab, file.replace(second, first))
  expect text_of(tab, ".part.body") == "R1 | R2 | C1"
}

const rows_marked_mm = "R1,0603,10mm,5mm,0,top\nR2,0603,50mm,25mm,0,top"

test "a file that mentions inches isn't saved with one that has mm after its numbers"
    with test_tabs {
  (start, line, left_out) = each(
    ("# Unit = inches\n{headings}", 6, "1 row was"),
    // Headings that are spelled differently are listed as a row.
    ("Ref,Package,X (in),Y (in),Rot,Side", 5, "2 rows were"),
  )
  tab = open_rows([rows_marked_mm, start, inch_row])
  confirm(tab, "Millimeters")
  expect saved_positions(tab) == positions_file(saved_top)
  expect listing_of(tab, line)
    == "Line 4 gives it “in”, unlike the rows above that. Open that file by itself."
  expect warnings(tab)
    == "The positions in Pasted text were saved. {left_out} left out, as Findings explains."
}

test "a file that mentions inches is the one that's saved, if it's above one marked mm"
    with test_tabs {
  start = each("# Unit = inches\n{headings}", "Ref,Package,X (in),Y (in),Rot,Side")
  tab = open_with("{start}\n{inch_row}\n{headings}\n{rows_marked_mm}")
  expect unit_mentioned(tab) == "inches"
  expect tab.count(css("#undrawn tbody tr"), showing: "marked “mm”") == 2
  confirm(tab, "Inches")
  expect saved_positions(tab) == positions_file(["C1,0603,25.4000,12.7000,0.0000,bottom"])
}

test "units after the numbers outrank a mention, and the usual one wins among them" with test_tabs {
  (odd_row, listed) = each(("", ""), ("C1,0603,1000mil,500mil,0,bottom", "C1"))
  tab = open_with("# Unit = inches\n{headings}\n{odd_row}\n{rows_marked_mm}")
  expect text_of(tab, ".part") == "R1 | R2" and text_of(tab, "#undrawn td:nth-child(2)") == listed
  expect text_of(tab, "#units-label") == "Millimeters, inferred"
}

// The lines of the file that have an outline, from first to last.
fn lines_outlined(tab: BrowserTab, line_count: Int) -> List<Int> {
  List
    .filled_by(line_count, i => i + 1)
    .filter(line => tab.count(css(".stage [data-line='{line}'] .outline")) > 0)
}

test "a later file's row in another unit has no name, unless its own mark is what differs"
    with test_tabs {
  tab = open_dropped("""
    # Unit = mm
    {headings}
    {top_rows}
    # Unit = inches
    R1,0603,1,0.5,,bottom
    R2,0603,100mil,50mil,,bottom
    R3,0603,20mm,10mm,0,bottom
    """)
  expect lines_outlined(tab, 8) == [3, 4, 8]
  expect tab.texts(css("#undrawn tbody tr")) == [
    "6 Line 5 gives it “in”, unlike the rows above that. Open that file by itself.",
    "7 R2 Its position is marked “mil”, unlike the rest of the file.",
  ]
  expect text_of(tab, "#repeats b") == "R2"
}

test "a row that the first row overrules keeps its name, and a damaged one keeps its reason"
    with test_tabs {
  tab = open_dropped("""
    # Unit = inches
    {headings}
    R1,0603,10mm,5mm,0,top
    R1,0603,1,2,,top
    R2,0603,?,2,0,top
    R3,0603,1,2,0
    """)
  expect lines_outlined(tab, 6) == [3]
  expect tab.texts(css("#undrawn tbody tr")) == [
    "4 R1 Line 1 gives it “in”, unlike the first row.",
    "5 R2 Its X position, “?”, can't be read as a number.",
    "6 R3 It has 5 cells, and the file has 6 columns.",
  ]
  expect text_of(tab, "#repeats b") == "R1"
}

test "a stray mark is listed and isn't evidence, unless a note gives its unit too" with test_tabs {
  file = "{headings}\n{top_rows}\nR3,0603,30mm,10mm,0,top"
  tab = open_dropped(file)
  expect listing_of(tab, 4) == "R3 Its position is marked “mm”, unlike the rest of the file."
  expect text_of(tab, ".part.body") == "R1 | R2" and unit_mentioned(tab) is none

  drop(tab, "f.csv", "{file}\n# Unit = mm".bytes)
  expect text_of(tab, ".part.body") == "R1 | R2 | R3" and unit_mentioned(tab) == "millimeters"
}

test "the unit in a heading follows the column that's chosen for X" with test_tabs {
  tab = open_dropped("""
    Ref,Package,X (mm),Y,Rot,Side,Pad X (mil)
    R1,0603,10,5,0,top,400
    R2,0603,50,25,0,top,2000
    """)
  expect unit_mentioned(tab) == "millimeters"
  expect text_of(tab, "#units-label") == "Millimeters, inferred"

  tab.click("File")
  tab.type("X", "Pad X (mil)")
  tab.click("Findings")
  expect text_of(tab, ".part.body") == "R1 | R2" and unit_mentioned(tab) == "mils"
  expect text_of(tab, "#units-label") == "Mils, inferred"
}
