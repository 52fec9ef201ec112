// Reads each row as a part, or finds what's wrong with it. Nothing that's missing is filled in.
import ./cells {
  Measure, Side, count_values, is_value, may_mark_thousands, read_degrees, read_measure, read_side,
  shows_decimal_comma, shows_decimal_point, split,
}
import ./columns { Columns, Field }
import ./joins { Context, Mismatch, find_contexts }
import ./sheet { Format, Line, Sheet, cells_despite_quotes, has_few_values, is_comment }
import ./shifts { CellCount, lines_up, may_be_shifted, usual_cell_count }
import ./stated_units { Conflict, Statement, find_kept_unit }
import ./units { Unit }

part proofs/rows

// `x` and `y` are as the file has them, in units that aren't known yet. `written_unit` is the one
// that's after both of them, if any.
pub data Part {
  key line: Int,
  name: Text,
  package: Text,
  x: F64,
  y: F64,
  written_unit: Unit? = none,
  degrees: F64,
  side: Side,
}

pub type Flaw =
  | commented_out
  | other_headings(Mismatch)
  | other_unit(Conflict)
  | open_quote
  | cell_count(found: Int, expected: Int)
  | shifted
  | no_column(Field)
  | blank(Field)
  | unreadable(field: Field, cell: Text)
  | doubtful_comma(field: Field, cell: Text)

pub type Content = part(Part) | flawed(Flaw)

// Even a flawed row may have a name, which can repeat another's.
pub data Row { line: Line, name: Text, content: Content }

// `kept_unit` is the only one that a part among them may state.
pub data Rows { all: List<Row>, kept_unit: Unit? }

// What's true of the whole file, and is needed to read one row.
data Reader {
  format: Format,
  columns: Columns,
  has_decimal_comma: Bool,
  has_decimal_point: Bool,
  kept_unit: Unit?,
  usual_cell_count: CellCount,
  contexts: Map<Int, Context>,
}

pub fn read_rows(sheet: Sheet, columns: Columns) -> Rows {
  claim result.all.size == sheet.rows.size
  claim every i, row in result.all { row.line == sheet.rows[i] }
  claim every row in result.all {
    if row.content is :part(part) { part.line == row.line.number }
  }

  // A part has what's written in its own row, and nothing else.
  claim every row in result.all {
    if row.content is :part(part) { is_written_in(part, row.line, sheet.format, columns) }
  }

  // No part is under headings that don't match.
  spec above = find_contexts(sheet, columns)
  claim every row in result.all {
    if row.content is :part(_) { above.get(row.line.number)?.mismatch is none }
  }

  // Every part that's stated in a unit is stated in the same one.
  claim result.kept_unit == find_kept_unit(sheet, columns, above)
  claim every row in result.all {
    if row.content is :part(_) and split(row.line.text, sheet.format.separator) is some(cells) {
      states_no_other(
        result.kept_unit,
        cells,
        columns,
        has_decimal_comma(sheet, columns),
        above.get(row.line.number),
      )
    }
  }

  contexts = find_contexts(sheet, columns)
  reader = Reader {
    format: sheet.format,
    columns,
    has_decimal_comma: has_decimal_comma(sheet, columns),
    has_decimal_point: has_decimal_point(sheet, columns),
    kept_unit: find_kept_unit(sheet, columns, contexts),
    usual_cell_count: usual_cell_count(sheet),
    contexts,
  }

  Rows { all: sheet.rows.map(line => reader.row(line)), kept_unit: reader.kept_unit }
}

// A row's stated unit is the one after its numbers, or else the latest mention above it.
spec fn states_no_other(
  unit: Unit?,
  cells: [Text],
  columns: Columns,
  has_comma: Bool,
  context: Context?,
) -> Bool {
  x = read_measure(cell_for(cells, columns, :x), has_decimal_comma: has_comma)?.unit
  y = read_measure(cell_for(cells, columns, :y), has_decimal_comma: has_comma)?.unit
  stated = x else y else context?.mention?.unit
  (stated is none or stated == unit) and (y is none or y == unit)
}

spec fn is_written_in(part: Part, line: Line, format: Format, columns: Columns) -> Bool {
  cells = split(line.text, format.separator) else return false
  side = if columns.positions.has(:side) {
    read_side(cell_for(cells, columns, :side))
  } else {
    columns.only_side
  }

  part.name == cell_for(cells, columns, :reference)
    and part.package == cell_for(cells, columns, :package)
    and side == part.side
    and (has_numbers_of(part, cells, columns, false) or has_numbers_of(part, cells, columns, true))
}

spec fn has_numbers_of(part: Part, cells: [Text], columns: Columns, has_comma: Bool) -> Bool {
  read_measure(cell_for(cells, columns, :x), has_decimal_comma: has_comma) is some(x)
    and read_measure(cell_for(cells, columns, :y), has_decimal_comma: has_comma) is some(y)
    and read_degrees(cell_for(cells, columns, :rotation), has_decimal_comma: has_comma)
      is some(degrees)
    and identical((part.x, part.y, part.degrees), (x.number, y.number, degrees))
    and (every unit: Unit {
      (part.written_unit == unit) == (x.unit == unit and y.unit == unit)
    })
}

spec fn cell_for(cells: [Text], columns: Columns, field: Field) -> Str {
  if columns.positions.get(field) is some(at) and 0 <= at < cells.size { cells[at] } else { "" }
}

// No part is lost as a note: a note wouldn't read as one, whichever columns are chosen for X, Y and
// the rotation, so long as they're three different ones.
pub proof fn no_note_is_a_part(text: Str, reader: Reader) {
  require has_three_number_columns(reader.columns)

  claim if Sheet.from_text(text) returns sheet {
    every note in sheet.notes {
      if reader.row(note.line) returns row { row.content is :flawed(_) }
    }
  }
}

spec fn has_three_number_columns(columns: Columns) -> Bool {
  x = columns.positions.get(:x)
  y = columns.positions.get(:y)
  rotation = columns.positions.get(:rotation)
  x != y and x != rotation and y != rotation
}

spec fn Reader.has_value(self, cells: [Text], field: Field) -> Bool {
  @columns.positions.get(field) is some(at) and 0 <= at < cells.size and is_value(cells[at])
}

fn has_decimal_comma(sheet: Sheet, columns: Columns) -> Bool {
  numeric = [Field.x, Field.y, Field.rotation].filter_map(field => columns.positions.get(field))
  sheet.format.separator == :semicolons
    or numeric.any(position => sheet.column(position).any(cell => shows_decimal_comma(cell)))
}

// Even a row that's damaged or commented out shows how the file writes its positions.
fn has_decimal_point(sheet: Sheet, columns: Columns) -> Bool {
  positions = [Field.x, Field.y].filter_map(field => columns.positions.get(field))
  sheet.rows.any(line => {
    cells = cells_despite_quotes(line.text, sheet.format.separator)
    positions.any(at => cells.get(at) is some(cell) and shows_decimal_point(cell))
  })
}

fn Reader.row(self, line: Line) -> Row {
  claim if has_few_values(line.text) and has_three_number_columns(@columns) {
    result.content is :flawed(_)
  }

  claim result.line == line
  claim if result.content is :part(part) { part.line == line.number }
  claim if result.content is :part(part) { is_written_in(part, line, @format, @columns) }
  claim if result.content is :part(_) { @contexts.get(line.number)?.mismatch is none }
  claim if result.content is :part(_) and split(line.text, @format.separator) is some(cells) {
    states_no_other(@kept_unit, cells, @columns, @has_decimal_comma, @contexts.get(line.number))
  }

  if is_comment(line.text) {
    return Row { line, name: "", content: :flawed(:commented_out) }
  }

  // Another file's row has no name here, so that it doesn't count as repeating one of this file's.
  context = @contexts.get(line.number) else Context {}
  if context.mismatch is some(mismatch) {
    return Row { line, name: "", content: :flawed(:other_headings(mismatch)) }
  }

  closed_cells = split(line.text, @format.separator)
  cells = closed_cells else cells_despite_quotes(line.text, @format.separator)
  conflict = Statement(cells, @columns, context.mention).conflict_with(@kept_unit)
  if conflict is some(found) and found is :later_file(_) {
    return Row { line, name: "", content: :flawed(:other_unit(found)) }
  }

  name = @cell(cells, :reference)
  if closed_cells is none { return Row { line, name, content: :flawed(:open_quote) } }
  part = @part(cells, line.number, conflict) catch flaw {
    return Row { line, name, content: :flawed(flaw) }
  }

  Row { line, name, content: :part(part) }
}

fn Reader.part(self, cells: [Text], line: Int, conflict: Conflict?) -> Part {
  claim if succeeds and has_three_number_columns(@columns) { count_values(cells) >= 3 }
  claim if succeeds { result.line == line }
  claim if succeeds { has_numbers_of(result, cells, @columns, @has_decimal_comma) }
  claim if succeeds { conflict is none }

  proof counts_three_values(self, cells, cells.size)
  if not lines_up(cells, @format) { fail Flaw.cell_count(cells.size, @format.column_count) }
  if may_be_shifted(cells, @format, @columns, @usual_cell_count) { fail Flaw.shifted }

  // A row is listed for the first flaw that's met, so a conflict waits for the cells that show it.
  x = @position(cells, :x)
  if conflict is some(found) and found is :mark(:x, _) { fail Flaw.other_unit(found) }
  y = @position(cells, :y)
  if conflict is some(found) { fail Flaw.other_unit(found) }

  part = Part {
    line,
    name: @cell(cells, :reference),
    package: @cell(cells, :package),
    x: x.number,
    y: y.number,
    written_unit: if x.unit == y.unit { x.unit } else { none },
    degrees: @degrees(cells),
    side: @side(cells),
  }

  // This comes last, so that a row with a definite flaw is listed for that.
  for field in [Field.x, Field.y] {
    cell = @cell(cells, field)
    if @has_decimal_point and may_mark_thousands(cell) { fail Flaw.doubtful_comma(field, cell) }
  }

  part
}

// Returns "" if the field has no column, or the row ends before it.
fn Reader.cell(self, cells: [Text], field: Field) -> Text { @columns.cell(cells, field) else "" }

fn Reader.needed_cell(self, cells: [Text], field: Field) -> Text {
  if not @columns.positions.has(field) { fail Flaw.no_column(field) }
  cell = @cell(cells, field)
  if cell.is_empty() { fail Flaw.blank(field) }
  cell
}

fn Reader.position(self, cells: [Text], field: Field) -> Measure {
  claim if succeeds { @has_value(cells, field) }

  cell = @needed_cell(cells, field)
  read_measure(cell, has_decimal_comma: @has_decimal_comma) else fail Flaw.unreadable(field, cell)
}

fn Reader.degrees(self, cells: [Text]) -> F64 {
  claim if succeeds { @has_value(cells, :rotation) }

  cell = @needed_cell(cells, :rotation)
  read_degrees(cell, has_decimal_comma: @has_decimal_comma)
    else fail Flaw.unreadable(:rotation, cell)
}

fn Reader.side(self, cells: [Text]) -> Side {
  if not @columns.positions.has(:side) and @columns.only_side is some(side) { return side }
  cell = @needed_cell(cells, :side)
  read_side(cell) else fail Flaw.unreadable(:side, cell)
}

pub fn Part.label(self) -> Text {
  if @name.is_empty() { "Line {@line}" } else { @name }
}

pub fn Flaw.reason(self) -> Text {
  match self {
    :commented_out => "It starts with “#”, so it seems to be commented out."
    :other_headings(mismatch) => mismatch.reason()
    :other_unit(conflict) => conflict.reason()
    :open_quote => "A quotation mark isn't closed."
    :cell_count(found, expected) => "It has {found.with_noun("cell", "cells")}, and the file has {expected.with_commas()} columns."
    :shifted => "It has extra cells, so some may have slipped into the wrong columns."
    :no_column(field) => "No column is chosen for the {field.noun}."
    :blank(field) => "Its {field.noun} is blank."
    :unreadable(:side, cell) => "Its side, “{cell}”, is neither top nor bottom."
    :unreadable(field, cell) => "Its {field.noun}, “{cell}”, can't be read as a number."
    :doubtful_comma(field, cell) => "The comma in its {field.noun}, “{cell}”, may mark thousands, since the file also has decimal points."
  }
}
