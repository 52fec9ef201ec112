// Two files may be pasted as one. Every row is read by one set of columns and drawn in one unit, so
// this finds what the lines above each row say of those.
import ./cells { count_values, is_value }
import ./columns { Columns, Field }
import ./mentions { first_unit_in, unit_stated_in }
import ./sheet { Format, Sheet, cells_despite_quotes, columns_named, headings_in }
import ./units { Unit }

// `line` is where the other file says so.
pub type Mismatch = other_order(line: Int) | other_unit(line: Int, unit: Unit)

// A mention that `follows_rows` may start another file.
pub data Mention { line: Int, unit: Unit, follows_rows: Bool }

// The latest mention above a line, and what's wrong with the latest headings, if anything.
pub data Context { mention: Mention? = none, mismatch: Mismatch? = none }

// The keys are the numbers of lines. Headings and mentions themselves are left out.
pub fn find_contexts(sheet: Sheet, columns: Columns) -> Map<Int, Context> {
  own = sheet.format.likely_columns()
  var found = Map<Int, Context>(), context = Context {}, follows_rows = false
  for i, text in sheet.text.lines() {
    line = i + 1
    cells = headings_in(text, sheet.format.separator)
      else cells_despite_quotes(text, sheet.format.separator)
    if named_by_headings(cells, sheet.format, own) is some(named) {
      context.mismatch = if disagree(own, named) { :other_order(line) } else { none }
      in_force = if context.mismatch is none { columns } else { named }
      if (unit_in_headings(cells, in_force) else unit_stated_in(text)) is some(unit) {
        context.mention = Mention { line, unit, follows_rows }
      }
    } else if unit_stated_in(text) is some(unit) and count_values(cells) < 3 {
      context.mention = Mention { line, unit, follows_rows }
    } else {
      found[line] = context
      follows_rows = follows_rows or count_values(cells) >= 3
    }
  }

  found
}

// Returns none unless these cells are headings. `own` is what the file's own headings name.
fn named_by_headings(cells: [Text], format: Format, own: Columns) -> Columns? {
  if not cells.is_empty() and cells == format.headings { return own }
  if cells.size < own.positions.size or cells.any(cell => is_value(cell)) { return none }
  columns_named(cells, format.separator)
}

// Only the heading of an X or a Y counts, since a height may be in another unit.
fn unit_in_headings(cells: [Text], columns: Columns) -> Unit? {
  [Field.x, Field.y].filter_map(field => first_unit_in(try columns.cell(cells, field))).first()
}

fn disagree(a: Columns, b: Columns) -> Bool {
  a.positions.any((field, at) => (b.positions.get(field) else at) != at)
}

pub fn Mismatch.reason(self) -> Text {
  cause = match self {
    :other_order(line) => "It's under the headings on line {line}, which are in another order."
    :other_unit(line, unit) => "Line {line} gives it “{unit.symbol}”, unlike the rows above that."
  }

  "{cause} Open that file by itself."
}
