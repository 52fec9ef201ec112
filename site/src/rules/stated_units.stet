// Rows that state different units are never drawn together. This chooses the one unit that's kept,
// which decides the rows that are drawn. It doesn't decide their scale, since a script may have
// converted the numbers and left the words, so unit_evidence.stet weighs it with the rest.
import ./cells { Measure, read_measure, split }
import ./columns { Columns, Field }
import ./joins { Context, Mention }
import ./mentions { first_unit_in, unit_stated_in }
import ./sheet { Sheet, is_comment }
import ./units { Unit }

// What a file says of one row's unit: its position, and the latest mention above it.
pub type Statement { x: Measure?, y: Measure?, mention: Mention? }

// How a row comes to state another unit than the kept one. Each needs its own words, since each is
// put right in a different place.
pub type Conflict =
  // It agrees with a mention that follows other rows, so it's in a file that was joined to theirs.
  | later_file(Mention)
  // It has the other unit after its X or its Y.
  | mark(Field, Unit)
  // It goes by a mention that the file's own rows overrule.
  | overruled(Mention)

pub fn Statement.new(cells: [Text], columns: Columns, mention: Mention?) -> Statement {
  Statement { x: measure_in(cells, columns, :x), y: measure_in(cells, columns, :y), mention }
}

// A unit is stated whatever a comma before it turns out to mean, so either reading will do.
fn measure_in(cells: [Text], columns: Columns, field: Field) -> Measure? {
  cell = try columns.cell(cells, field)
  read_measure(cell) else read_measure(cell, has_decimal_comma: true)
}

// The unit after the row's X, or else after its Y.
fn Statement.mark(self) -> Unit? { @x?.unit else @y?.unit }

// A unit after the row's own numbers outranks the mention.
fn Statement.unit(self) -> Unit? { @mark() else @mention?.unit }

fn Statement.goes_by_mention(self) -> Bool { @mark() is none and @mention is not none }

// Returns none if the row states the kept unit, or none at all.
pub fn Statement.conflict_with(self, kept: Unit?) -> Conflict? {
  if @mention is some(mention) and @unit() == mention.unit and kept != mention.unit {
    if mention.follows_rows and kept is not none { return :later_file(mention) }
    if @goes_by_mention() { return :overruled(mention) }
  }

  if @x?.unit is some(unit) and kept != unit { return :mark(:x, unit) }
  if @y?.unit is some(unit) and kept != unit { return :mark(:y, unit) }
  none
}

pub fn Conflict.reason(self) -> Text {
  match self {
    :later_file(mention) => "Line {mention.line} gives it “{mention.unit.symbol}”, unlike the rows above that. Open that file by itself."
    :mark(_, unit) => "Its position is marked “{unit.symbol}”, unlike the rest of the file."
    :overruled(mention) =>
      "Line {mention.line} gives it “{mention.unit.symbol}”, unlike the first row."
  }
}

// Goes by what's stated of the rows, or else by X's heading, or else by any note.
pub fn find_kept_unit(sheet: Sheet, columns: Columns, contexts: Map<Int, Context>) -> Unit? {
  position = try columns.positions.get(:x)
  if unit_of_rows(statements_in(sheet, columns, contexts)) is some(unit) { return unit }
  if first_unit_in(sheet.format.headings.get(position) else "") is some(unit) { return unit }
  sheet.notes.filter_map(note => unit_stated_in(note.line.text)).first()
}

// A row has no say if it's commented out, is under other headings, or has no position.
fn statements_in(sheet: Sheet, columns: Columns, contexts: Map<Int, Context>) -> List<Statement> {
  sheet.rows.filter_map(line => {
    context = try contexts.get(line.number)
    if is_comment(line.text) or context.mismatch is not none { return none }
    statement = Statement(try split(line.text, sheet.format.separator), columns, context.mention)
    if statement.x is none or statement.y is none { none } else { statement }
  })
}

// Of files that are joined, the first one's unit stays. Within one file, an odd mark is likelier to
// be a slip than the usual one is, even on the first row.
fn unit_of_rows(rows: [Statement]) -> Unit? {
  first = rows.filter_map(row => row.unit()).first()

  // Marks count down to the first row that goes by a mention, since that may start another file.
  // If there are none, nothing can outvote the first row.
  leading = rows[..rows.find_where(row => row.goes_by_mention()) else rows.size]
  usual = most_common(leading.filter_map(row => row.mark())) else return first

  // Mentions that differ show that files were joined, so the usual mark may be a later file's.
  mentions = rows.filter_map(row => row.mention?.unit)
  if mentions.any(unit => unit != mentions[0]) { return first }

  // A row that goes by a mention either bears the usual mark out, or is from another file.
  if leading.size < rows.size {
    return if mentions[0] == usual { usual } else { first }
  }

  // Only marks state anything. Unless they outnumber the rows with a plain X, they're strays.
  marks = rows.count(row => row.x?.unit == usual)
  if marks > rows.count(row => row.x?.unit is none) { usual } else { none }
}

// A tie goes to the one that comes first.
fn most_common(units: [Unit]) -> Unit? {
  Unit.all
    .filter(unit => units.has(unit))
    .min_by(unit => (-units.count(other => other == unit), units.find(unit) else 0))
}
