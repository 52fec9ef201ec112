// Two files may be pasted as one. Every row is read by one set of columns and drawn in one unit, so
// this finds what the lines above each row say of those.
import ./cells { Separator, is_value, may_be_part }
import ./columns { Columns, Field, without_marks }
import ./mentions { first_unit_in, unit_stated_in }
import ./sheet { Sheet, cells_despite_quotes, columns_named, headings_in }
import ./units { Unit }

const digits = ascii_set("0123456789")

// How a joined file's headings differ from those that the columns are read by. `line` is theirs.
pub type Mismatch = other_order(line: Int) | other_headings(line: Int)

// A mention that `follows_rows` may start another file.
pub data Mention { line: Int, unit: Unit, follows_rows: Bool }

// The latest mention above a line, and what's wrong with the latest headings, if anything.
pub data Context { mention: Mention? = none, mismatch: Mismatch? = none }

// A line of headings, and the columns that the page knows among them.
data Headings { cells: List<Text>, named: Columns }

// The keys are the numbers of lines. Headings and mentions themselves are left out.
pub fn find_contexts(sheet: Sheet, columns: Columns) -> Map<Int, Context> {
  format = sheet.format
  own = Headings {
    cells: format.headings,
    named: if format.headings.is_empty() { columns } else { format.likely_columns() },
  }

  var found = Map<Int, Context>(), context = Context {}, follows_rows = false
  for i, text in sheet.text.lines() {
    line = i + 1
    cells = headings_in(text, format.separator) else cells_despite_quotes(text, format.separator)
    if own.recognize(cells, format.separator) is some(other) {
      context.mismatch = own.mismatch_with(other, columns, line)
      in_force = if context.mismatch is none { columns } else { other.named }
      if (unit_in_headings(cells, in_force) else unit_stated_in(text)) is some(unit) {
        context.mention = Mention { line, unit, follows_rows }
      }
    } else if unit_stated_in(text) is some(unit) and not may_be_part(cells) {
      context.mention = Mention { line, unit, follows_rows }
    } else {
      found[line] = context
      follows_rows = follows_rows or may_be_part(cells)
    }
  }

  found
}

// Returns none unless these cells are headings too.
fn Headings.recognize(self, cells: [Text], separator: Separator) -> Headings? {
  if not cells.is_empty() and cells == @cells { return self }
  if cells.size < @named.positions.size or cells.any(cell => is_value(cell)) { return none }
  named = try columns_named(cells, separator)

  // A damaged row may have its columns' own words in place of its values.
  has_part_name = @named.cell(cells, :reference) is some(name) and is_part_name(name)
  if has_part_name and not disagree(@named, named) { none } else { Headings { cells, named } }
}

// Whether a cell is like U1 or LED12.
fn is_part_name(cell: Str) -> Bool {
  letters = cell.trim_end_chars(digits)
  letters.size < cell.size
    and 1 <= letters.size <= 3
    and letters.bytes.all(byte => byte is 'A'..='Z')
}

// Returns none if each column that's read is the same under both.
fn Headings.mismatch_with(self, other: Headings, columns: Columns, line: Int) -> Mismatch? {
  if columns.positions.all((_, at) => @shares_column(other, at)) { return none }
  if disagree(@named, other.named) { :other_order(line) } else { :other_headings(line) }
}

// Headings that the page doesn't know have to be the same words, even in their brackets.
fn Headings.shares_column(self, other: Headings, at: Int) -> Bool {
  field = @named.field_at(at)
  field == other.named.field_at(at) and (field is not none or @words_at(at) == other.words_at(at))
}

fn Headings.words_at(self, at: Int) -> Text? { without_marks(try @cells.get(at)) }

// Only the heading of an X or a Y counts, since a height may be in another unit.
fn unit_in_headings(cells: [Text], columns: Columns) -> Unit? {
  [Field.x, Field.y].filter_map(field => first_unit_in(try columns.cell(cells, field))).first()
}

fn disagree(a: Columns, b: Columns) -> Bool {
  a.positions.any((field, at) => (b.positions.get(field) else at) != at)
}

pub fn Mismatch.reason(self) -> Text {
  cause = match self {
    :other_order(line) => "It's under the headings on line {line}, which are in another order."
    :other_headings(line) => "It's under the headings on line {line}, which don't match those that the columns are read by."
  }

  "{cause} Open that file by itself."
}
