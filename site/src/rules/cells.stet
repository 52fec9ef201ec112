// Splitting a line into cells, and reading what's in one.
import csv
import unicode
import ./units { Unit, unit_called }

// Past this, an F64 no longer holds a position to well within a micron.
const largest_number = 1e9

// A part has an X, a Y, a rotation and a side. Two values aren't enough, since a date has those.
const fewest_values_of_part = 3

pub type Separator = tabs | semicolons | commas | spaces

pub table Side | label: Str {
  top          | "Top"
  bottom       | "Bottom"
}

// A position, with the unit that was written after it, if any.
pub data Measure { number: F64, unit: Unit? }

// Each line is split by itself, so that a stray quote can't swallow the rows below it. Returns none
// if a quote isn't closed.
pub fn split(line: Str, separator: Separator) -> List<Text>? {
  match separator {
    :tabs => split_at(line, '\t')
    :semicolons => split_at(line, ';')
    :commas => split_at(line, ',')
    :spaces => split_at_spaces(line)
  }
}

fn split_at(line: Str, mark: csv.Separator) -> List<Text>? {
  leniency = csv.Leniency { quotes: :allow_stray, trim_around_quotes: true }
  rows = csv.rows(csv.repair(line, mark, leniency), mark) catch _ { return none }
  (try rows.first()).map(cell => Text(unicode.trim(cell)))
}

fn split_at_spaces(line: Str) -> List<Text>? {
  var cells = List<Text>(), rest = line.trim()
  while not rest.is_empty() {
    if rest.strip_prefix("\"") is some(quoted) {
      (cell, after) = quoted.cut('"')
      cells.push(cell.trim())
      rest = (try after).trim()
    } else {
      end = rest.bytes.find_where(byte => byte.is_space()) else rest.size
      cells.push(rest[..end])
      rest = rest[end..].trim()
    }
  }

  cells
}

// Whether a cell is a number whose comma can only be a decimal mark. In 1,250 it could be either.
pub fn shows_decimal_comma(cell: Str) -> Bool {
  if read_measure(cell, has_decimal_comma: true) is none { return false }
  (digits, fraction) = cut_comma(cell) else return false
  fraction.size != 3 or digits == "0" or digits.size > 3
}

// Whether a cell is a number such as 1,250 or -12,500mil.
pub fn may_mark_thousands(cell: Str) -> Bool {
  (digits, fraction) = cut_comma(cell) else return false
  1 <= digits.size <= 3
    and digits != "0"
    and fraction.size == 3
    and [digits, fraction].all(group => group.bytes.all(byte => byte.is_digit()))
}

// What's on each side of a number's comma, without its sign or its unit.
fn cut_comma(cell: Str) -> (Str, Str)? {
  (whole, some(fraction)) = cut_unit(cell).0.cut(',') else return none
  (whole.strip_prefix("-") else whole.strip_prefix("+") else whole, fraction)
}

// Whether a cell is a number such as 500.5 or 1,250.5.
pub fn shows_decimal_point(cell: Str) -> Bool {
  (whole, some(fraction)) = cut_unit(cell).0.cut('.') else return false
  "{whole.replace(",", "")}.{fraction}".to_float() is not none
}

fn read_number(text: Str, has_decimal_comma: Bool) -> F64? {
  number = try if has_decimal_comma { text.replace(",", ".").to_float() } else { text.to_float() }
  if number.abs() <= largest_number { number } else { none }
}

fn cut_unit(cell: Str) -> (Str, Str) {
  last =
    cell.bytes.find_last_where(byte => byte is not ('a'..='z' | 'A'..='Z')) else return ("", cell)
  (cell[..last + 1].trim(), cell[last + 1..])
}

// Reads a cell such as 12.5 or 492mil.
pub fn read_measure(cell: Str, has_decimal_comma: Bool = false) -> Measure? {
  (digits, suffix) = cut_unit(cell)
  number = try read_number(digits, has_decimal_comma)
  if suffix.is_empty() { return Measure { number, unit: none } }
  Measure { number, unit: try unit_called(suffix.lower_ascii()) }
}

// Reads a cell such as 90, 90° or R90.
pub fn read_degrees(cell: Str, has_decimal_comma: Bool = false) -> F64? {
  read_number(cell.strip_suffix("°") else cell.strip_prefix("R") else cell, has_decimal_comma)
}

pub fn may_be_part(cells: [Text]) -> Bool { count_values(cells) >= fewest_values_of_part }

pub fn count_values(cells: [Text]) -> Int { cells.count(cell => is_value(cell)) }

// Whether a cell could be read as a position, a rotation or a side.
pub fn is_value(cell: Str) -> Bool {
  is_number(cell, false) or is_number(cell, true) or read_side(cell) is not none
}

fn is_number(cell: Str, has_decimal_comma: Bool) -> Bool {
  read_measure(cell, has_decimal_comma: has_decimal_comma) is not none
    or read_degrees(cell, has_decimal_comma: has_decimal_comma) is not none
}

pub fn read_side(cell: Str) -> Side? { side_called(cell.lower_ascii().replace(" ", "")) }

// A part on the wrong side hides its collisions, so the words are stated here a second time. No
// other word is taken for a side.
pub proof fn words_keep_their_sides(word: Str) {
  claim (side_called(word) == Side.top)
    == (word is "top" | "t" | "toplayer" | "topside" | "front" | "f" | "f.cu" | "顶层" | "顶面"
      | "正面")
  claim (side_called(word) == Side.bottom)
    == (word is "bottom" | "bot" | "b" | "bottomlayer" | "bottomside" | "back" | "b.cu"
      or word is "底层" | "底面" | "背面" | "反面")
}

table side_called(word: Str) -> Side? {
  "top" or "t" or "toplayer" or "topside" or "front" or "f" or "f.cu" => :top
  "顶层" or "顶面" or "正面"           => :top
  "bottom" or "bot" or "b" or "bottomlayer" or "bottomside" or "back" or "b.cu" => :bottom
  "底层" or "底面" or "背面" or "反面" => :bottom
  else                                 => none
}
