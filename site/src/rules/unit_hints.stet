// Most files don't state their units, but some mention them. That's evidence, and no more, since a
// script may have converted the numbers and left the words.
import ./cells { read_measure }
import ./columns { Columns }
import ./sheet { Sheet }
import ./units { Unit, unit_called }

// Looks after the numbers, then in X's heading, and then for a line such as "## Unit = mm".
pub fn hinted_unit(sheet: Sheet, columns: Columns) -> Unit? {
  position = try columns.positions.get(:x)
  if usual_suffix(sheet.column(position)) is some(unit) { return unit }
  if first_unit_in(sheet.format.headings.get(position) else "") is some(unit) { return unit }
  for note in sheet.notes {
    text = note.line.text.lower_ascii()
    if text.cut_text("unit").1 is some(rest) and stated_in(rest) is some(unit) { return unit }
  }

  none
}

// Returns the unit that's written after more than half of the numbers.
fn usual_suffix(cells: [Text]) -> Unit? {
  measures = cells.filter_map(cell => read_measure(cell, has_decimal_comma: true))
  Unit.all.first_where(unit => measures.count(measure => measure.unit == unit) * 2 > measures.size)
}

// Only the word after a colon or an equals sign counts, or "units in stock" would mean inches.
fn stated_in(text: Str) -> Unit? {
  plain = text.replace("=", ":").replace(",", " ")
  unit_called(try (try plain.cut(':').1).words().list().first())
}

fn first_unit_in(heading: Str) -> Unit? {
  var plain = heading.lower_ascii()
  for bracket in ["(", ")", "[", "]", "（", "）"] { plain = plain.replace(bracket, " ") }
  plain.words().list().filter_map(word => unit_called(word)).first()
}
