// Two files may be pasted as one. Every row is read by one set of columns and drawn in one unit, so
// this finds the lines that are from a file which differs in those.
import ./cells { count_values, is_value }
import ./columns { Columns }
import ./sheet { Sheet, columns_named, headings_in }
import ./unit_hints { first_unit_in, unit_stated_in }
import ./units { Unit }

// `line` is where the other file says so.
pub type Mismatch = other_order(line: Int) | other_unit(line: Int, unit: Unit)

// The keys are the numbers of lines.
pub fn find_mismatches(sheet: Sheet) -> Map<Int, Mismatch> {
  own = sheet.format.likely_columns()
  var found = Map<Int, Mismatch>()
  var other_order: Int? = none, latest_mention: (Int, Unit)? = none, own_unit: Unit? = none
  for i, text in sheet.text.lines() {
    line = i + 1
    cells = headings_in(text, sheet.format.separator) else continue
    if cells.size >= own.positions.size
        and not cells.any(cell => is_value(cell))
        and columns_named(cells, sheet.format.separator) is some(named) {
      other_order = if disagree(own, named) { line } else { none }
      if named.positions.get(:x) is some(x) and first_unit_in(cells[x]) is some(unit) {
        latest_mention = (line, unit)
      }
    } else if unit_stated_in(text) is some(unit) and count_values(cells) < 3 {
      latest_mention = (line, unit)
    } else if other_order is some(headings) {
      found[line] = :other_order(headings)
    } else if latest_mention is some((mention, unit)) {
      // The first part that has a mention above it settles the file's own unit.
      if own_unit is none and count_values(cells) >= 3 { own_unit = unit }
      if (own_unit else unit) != unit { found[line] = :other_unit(mention, unit) }
    }
  }

  found
}

fn disagree(a: Columns, b: Columns) -> Bool {
  a.positions.any((field, at) => (b.positions.get(field) else at) != at)
}

pub fn Mismatch.reason(self) -> Text {
  cause = match self {
    :other_order(line) => "It's under the headings on line {line}, which are in another order."
    :other_unit(line, unit) => "Line {line} gives it “{unit.symbol}”, unlike the rows above that."
  }

  "{cause} Open that file by itself."
}
