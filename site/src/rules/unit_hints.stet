// Most files don't state their units, but some mention them. That's evidence, and no more, since a
// script may have converted the numbers and left the words.
import ./cells { Measure, read_measure, split }
import ./columns { Columns, Field }
import ./joins { Context, find_contexts }
import ./mentions { first_unit_in, unit_stated_in }
import ./sheet { Sheet, is_comment }
import ./units { Unit }

// What the file says of one row's unit. `marked` is the unit after its X, or else after its Y.
data Statement { marked: Unit?, is_x_marked: Bool, mentioned: Unit? }

fn Statement.goes_by_mention(self) -> Bool { @marked is none and @mentioned is not none }

// The one unit that a drawn row may state.
pub fn hinted_unit(sheet: Sheet, columns: Columns) -> Unit? {
  hinted_unit_in(sheet, columns, find_contexts(sheet, columns))
}

// Looks at what's stated of the rows, then in X's heading, and then in any note.
pub fn hinted_unit_in(sheet: Sheet, columns: Columns, contexts: Map<Int, Context>) -> Unit? {
  position = try columns.positions.get(:x)
  if kept_unit(statements_in(sheet, columns, contexts)) is some(unit) { return unit }
  if first_unit_in(sheet.format.headings.get(position) else "") is some(unit) { return unit }
  sheet.notes.filter_map(note => unit_stated_in(note.line.text)).first()
}

// A row has no say if it's commented out, is under other headings, or has no position.
fn statements_in(sheet: Sheet, columns: Columns, contexts: Map<Int, Context>) -> List<Statement> {
  sheet.rows.filter_map(line => {
    context = try contexts.get(line.number)
    if is_comment(line.text) or context.mismatch is not none { return none }
    cells = try split(line.text, sheet.format.separator)
    (x, y) = (try measure_in(cells, columns, :x), try measure_in(cells, columns, :y))
    Statement {
      marked: x.unit else y.unit,
      is_x_marked: x.unit is not none,
      mentioned: context.mention?.unit,
    }
  })
}

// The unit after a row's X, or else after its Y.
pub fn marked_unit(cells: [Text], columns: Columns) -> Unit? {
  measure_in(cells, columns, :x)?.unit else measure_in(cells, columns, :y)?.unit
}

fn measure_in(cells: [Text], columns: Columns, field: Field) -> Measure? {
  read_measure(try columns.cell(cells, field), has_decimal_comma: true)
}

// The first stated unit stays, but where only the units after numbers disagree, the usual one does.
fn kept_unit(rows: [Statement]) -> Unit? {
  first = rows.filter_map(row => row.marked else row.mentioned).first()
  leading = rows[..rows.find_where(row => row.goes_by_mention()) else rows.size]
  usual = most_common(leading.filter_map(row => row.marked)) else return first

  mentions = rows.filter_map(row => row.mentioned)
  if mentions.any(unit => unit != mentions[0]) { return first }
  if leading.size < rows.size {
    return if mentions[0] == usual { usual } else { first }
  }

  // Among rows that state nothing, a few marks are strays.
  marks = rows.count(row => row.is_x_marked and row.marked == usual)
  if marks > rows.count(row => not row.is_x_marked) { usual } else { none }
}

// A tie goes to the one that comes first.
fn most_common(units: [Unit]) -> Unit? {
  Unit.all
    .filter(unit => units.has(unit))
    .min_by(unit => (-units.count(other => other == unit), units.find(unit) else 0))
}
