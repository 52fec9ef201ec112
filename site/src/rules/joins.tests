// Writes joined files whose rows' units are known, and checks which rows are drawn.
import ./helpers { headings, kept_unit_of, rows_of }

table Place | text: Str {
  comment   | "# Unit = _"
  bare_line | "Units used: _"
  heading   | "Ref,Package,X (_),Y (_),Rot,Side"
  y_heading | "Ref,Package,X,Y (_),Rot,Side"
  last_cell | "Ref,Package,X,Y,Rot,Side,Unit: _"
}

table Marking | position: Str {
  both        | "1_,2_"
  x_only      | "1_,2"
  y_only      | "1,2_"
}

type Entry = mention(Unit, Place) | plain_row | marked_row(Unit, Marking) | more_headings
type Entries = List<Entry> where it.size <= 8

fn Entry.text(self) -> Text {
  match self {
    :mention(unit, place) => place.text.replace("_", unit.symbol)
    :plain_row => "Q1,0603,1,2,0,top"
    :marked_row(unit, marking) => "Q1,0603,{marking.position.replace("_", unit.symbol)},0,top"
    :more_headings => headings
  }
}

fn file_of(entries: [Entry]) -> Text {
  "{headings}\n{entries.map(entry => entry.text()).join("\n")}"
}

// The unit after a row's numbers, or else the latest mention above it.
fn stated_on(entries: [Entry], line: Int) -> Unit? {
  if entries[line - 2] is :marked_row(unit, _) { return unit }
  for _, entry in reverse entries[..line - 2] {
    if entry is :mention(unit, _) { return unit }
  }

  none
}

fn drawn_lines(file: Str) -> List<Int> {
  rows_of(file).filter(row => row.content is :part(_)).map(row => row.line.number)
}

test "all the drawn rows that state a unit state the same one, which is the evidence" (
  entries: Entries,
) {
  file = file_of(entries)
  for line in drawn_lines(file) {
    if stated_on(entries, line) is some(unit) { expect kept_unit_of(file) == unit }
  }
}

// Expects the rows that state this unit to be drawn, with any that state none, and no others.
fn expect_kept(entries: [Entry], unit: Unit?) {
  var kept = List<Int>()
  for i, entry in entries {
    stated = stated_on(entries, i + 2)
    if entry is :plain_row | :marked_row(_, _) and (stated is none or stated == unit) {
      kept.push(i + 2)
    }
  }

  expect drawn_lines(file_of(entries)) == kept
}

test "a first row that goes by a mention stays, with every row that agrees with it" (
  unit: Unit,
  place: Place,
  rest: Entries,
) {
  expect_kept([Entry.mention(unit, place), :plain_row] + rest, unit)
}

test "so does one with a unit after its numbers, if the next goes by a mention" (
  first: Unit,
  marking: Marking,
  second: Unit,
  place: Place,
  rest: Entries,
) {
  expect_kept([Entry.marked_row(first, marking), :mention(second, place), :plain_row] + rest, first)
}

type Units = List<Unit> where 1 <= it.size <= 7

fn marked_rows(units: [Unit]) -> List<Entry> { units.map(unit => Entry.marked_row(unit, :both)) }

test "where only the units after numbers disagree, the usual one stays, or the first of a tie" (
  units: Units,
  mentioned: Unit?,
) {
  usual = units.first_where(
    unit => Unit.all.all(other => units.count(it => it == other) <= units.count(it => it == unit))
  )
  start = if mentioned is some(unit) { Entry.mention(unit, :comment) } else { :more_headings }
  expect_kept([start] + marked_rows(units), usual)
}

test "a mention that agrees with the usual unit leaves it, and any other leaves the first" {
  (mentioned, kept) = each((Unit.millimeter, Unit.millimeter), (:inch, :mil), (:mil, :mil))
  rows = marked_rows([Unit.mil, :millimeter, :millimeter])
  expect_kept(rows + [Entry.mention(mentioned, :comment), :plain_row], kept)
}

test "of two files that both mention their units and write them, the first stays" {
  first = [Entry.mention(:mil, :heading)] + marked_rows([Unit.mil])
  expect_kept(first + [Entry.mention(:inch, :heading)] + marked_rows([Unit.inch, :inch]), Unit.mil)
}

test "with no mention, a unit is a stray unless it's after more numbers than are plain" {
  (marked, plain, kept) = each((1, 1, none), (1, 2, none), (2, 1, some(Unit.mil)))
  expect_kept(
    marked_rows(List.filled(marked, Unit.mil)) + List.filled(plain, Entry.plain_row),
    kept,
  )
}
