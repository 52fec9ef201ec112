// Most files don't state their units, but some mention them. That's evidence, and no more, since a
// script may have converted the numbers and left the words.
import ./cells { read_measure }
import ./columns { Columns }
import ./sheet { Sheet }
import ./units { Unit, unit_called }

// Looks after the numbers, then in X's heading, and then for a line such as "## Unit = mm".
pub fn hinted_unit(sheet: Sheet, columns: Columns) -> Unit? {
  position = try columns.positions.get(:x)
  if usual_suffix(sheet.column(position)) is some(unit) { return unit }
  if first_unit_in(sheet.format.headings.get(position) else "") is some(unit) { return unit }
  sheet.notes.filter_map(note => unit_stated_in(note.line.text)).first()
}

// Returns the unit that's written after more than half of the numbers.
fn usual_suffix(cells: [Text]) -> Unit? {
  measures = cells.filter_map(cell => read_measure(cell, has_decimal_comma: true))
  Unit.all.first_where(unit => measures.count(measure => measure.unit == unit) * 2 > measures.size)
}

// Only the word after a colon or an equals sign counts, or "a unit with mil spec parts" would.
pub fn unit_stated_in(line: Str) -> Unit? {
  plain = (try line.lower_ascii().cut_text("unit").1).replace("=", ":")
  phrase = try (try plain.cut(':').1).split(',').list().first_where(part => not part.is_blank())
  unit_called(try unit_words(phrase).first())
}

pub fn first_unit_in(heading: Str) -> Unit? {
  var plain = heading.lower_ascii()
  for bracket in ["(", ")", "[", "]", "（", "）"] { plain = plain.replace(bracket, " ") }
  unit_words(plain).filter_map(word => unit_called(word)).first()
}

// The words of a phrase that may name its unit. "0.001 inch" and "tenths of a mil" have none, and
// "in" means inches only at the end.
fn unit_words(phrase: Str) -> List<Str> {
  words = phrase.words().list()
  if phrase.bytes.any(byte => byte.is_digit()) or words.has("of") { return [] }
  words.filter(word => word != "in" or words.last() == "in")
}
