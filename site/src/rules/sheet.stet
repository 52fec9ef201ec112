// Finds how a file is laid out, and tells its rows from the lines around them.
import ./cells { Separator, count_values, may_be_part, split }
import ./columns { Columns }

// Only this many lines are looked at to find the layout.
const lines_sampled = 200

const comment_start = ascii_set("# \t")

// A spreadsheet writes these in place of a cell whose formula is broken.
const spreadsheet_errors: List<Text> = [
  "#REF!", "#N/A", "#NAME?", "#VALUE!", "#DIV/0!", "#NUM!", "#NULL!",
]

// Lines count from 1, as in an editor.
pub data Line { key number: Int, text: Text }

pub table NoteKind | reason: Str {
  preamble         | "It's above the column headings."
  headings         | "It has the column headings."
  comment          | "It's a comment."
  empty            | "All its cells are empty."
}

// A line that isn't a component's row.
pub data Note { line: Line, kind: NoteKind }

// `heading_line` is 0 if the file has no headings.
pub data Format {
  separator: Separator,
  column_count: Int,
  headings: List<Text> = [],
  heading_line: Int = 0,
}

pub data Sheet { text: Text, format: Format, rows: List<Line>, notes: List<Note> }

pub fn Sheet.from_text(text: Str) -> Sheet { Sheet.from_lines(with_plain_line_ends(text).lines()) }

// An old Mac ends its lines with a lone CR.
pub fn with_plain_line_ends(text: Str) -> Text { text.replace("\r\n", "\n").replace("\r", "\n") }

fn Sheet.from_lines(lines: [Str]) -> Sheet {
  // Each line that isn't blank becomes one row or one note.
  claim result.rows.size + result.notes.size == lines.count(text => not text.is_blank())
  claim every number: Int {
    result.times_kept(number) == Int(is_written_on(lines, number))
  }

  claim every i, text in lines {
    text.is_blank() or has_line(result.rows, result.notes, i + 1, text)
  }

  // A note's reason is true of it, and no note has a component's values.
  claim every note in result.notes { note.fits_its_kind(result.format) }
  claim every note in result.notes { has_few_values(note.line.text) }

  format = find_format(lines[..min(lines.size, lines_sampled)])
  var rows = List<Line>(), notes = List<Note>()
  for i, text in lines {
    if text.is_blank() { continue }
    line = Line { number: i + 1, text }
    if note_kind(line, format) is some(kind) {
      notes.push(Note { line, kind })
    } else {
      rows.push(line)
    }
  }

  Sheet { text: lines.join("\n"), format, rows, notes }
}

pub spec fn is_written_on(lines: [Str], number: Int) -> Bool {
  1 <= number <= lines.size and not lines[number - 1].is_blank()
}

spec fn Sheet.times_kept(self, number: Int) -> Int {
  @rows.count(line => line.number == number) + @notes.count(note => note.line.number == number)
}

spec fn has_line(rows: [Line], notes: [Note], number: Int, text: Str) -> Bool {
  rows.any(line => line.number == number and line.text == text)
    or notes.any(note => note.line.number == number and note.line.text == text)
}

spec fn Note.fits_its_kind(self, format: Format) -> Bool {
  match @kind {
    :preamble => @line.number < format.heading_line
    :headings => headings_in(@line.text, format.separator) == format.headings
    :comment => @line.text.trim().starts_with("#")
    :empty => headings_in(@line.text, format.separator) is some(cells)
      and cells.all(cell => cell.is_empty())
  }
}

// However it's split, at most two of its cells are numbers or sides.
pub spec fn has_few_values(text: Str) -> Bool {
  every separator: Separator {
    if split(text, separator) is some(cells) { count_values(cells) <= 2 }
  }
}

// The cells of one column, from the rows that reach it and aren't commented out.
pub fn Sheet.column(self, position: Int) -> List<Text> {
  @rows
    .filter(line => not is_comment(line.text))
    .filter_map(line => copy (try split(line.text, @format.separator)).get(position))
}

pub fn Format.likely_columns(self) -> Columns {
  if @headings.is_empty() {
    Columns.in_usual_order(@column_count)
  } else {
    Columns.from_headings(@headings)
  }
}

// A line that may be a component's is a row, wherever it stands and however it starts. A note
// that's taken for a row is only listed as not drawn, but a row that's taken for a note goes
// unnoticed.
fn note_kind(line: Line, format: Format) -> NoteKind? {
  claim if result is not none { has_few_values(line.text) }

  kind = try apparent_kind(line, format)
  if Separator.all.any(separator => splits_as_part(line.text, separator)) { return none }
  if kind is :preamble | :comment and spans_columns(line.text, format) { return none }
  kind
}

fn apparent_kind(line: Line, format: Format) -> NoteKind? {
  if line.number < format.heading_line { return :preamble }

  // The headings come again where the files of two sides have been joined.
  cells = headings_in(line.text, format.separator)
  if not format.headings.is_empty() and cells == format.headings { return :headings }
  if is_comment(line.text) { return :comment }
  if (try cells).all(cell => cell.is_empty()) { :empty } else { none }
}

fn splits_as_part(text: Str, separator: Separator) -> Bool {
  claim if split(text, separator) is some(cells) { result == (count_values(cells) >= 3) }

  may_be_part(cells_despite_quotes(text, separator))
}

// Between spaces this would say nothing, since a sentence may have any number of words.
fn spans_columns(text: Str, format: Format) -> Bool {
  if format.separator == :spaces or format.column_count < 3 { return false }
  cells = cells_despite_quotes(text, format.separator)
  cells.size >= format.column_count and cells.count(cell => not cell.is_empty()) >= 3
}

pub fn cells_despite_quotes(text: Str, separator: Separator) -> List<Text> {
  split(text, separator) else split(text.replace("\"", ""), separator) else []
}

pub fn is_comment(text: Str) -> Bool {
  start = text.trim()
  start.starts_with("#") and not spreadsheet_errors.any(error => start.starts_with(error))
}

// A title may name a few columns too, so the headings are the first line that names the most.
fn find_format(lines: [Str]) -> Format {
  var best: Format? = none, most_found = 0
  for i, text in lines {
    for separator in Separator.all {
      headings = headings_in(text, separator) else continue
      found = columns_named(headings, separator)?.positions.size else continue
      if found > most_found {
        best = Format { separator, column_count: headings.size, headings, heading_line: i + 1 }
        most_found = found
      }

      // Spaces come last, since they'd also split a heading of two words.
      break
    }
  }

  best else format_without_headings(lines.filter(text => not is_comment(text)))
}

// Returns none if these cells don't look like headings.
pub fn columns_named(cells: [Text], separator: Separator) -> Columns? {
  columns = Columns.from_headings(cells)
  found = columns.positions.size

  // A sentence may have a few of the same words, but not mostly those.
  is_prose = separator == :spaces and found * 2 < cells.size
  if found >= 3 and not is_prose { columns } else { none }
}

// Each line that has a part's values votes for a format. A line that merely splits into many cells
// says little, since commas may be decimal, and spaces may follow another separator.
fn format_without_headings(lines: [Str]) -> Format {
  var votes = lines.filter_map(text => first_format(text, cells => is_cleanly_split(cells)))
  if votes.is_empty() {
    votes = lines.filter_map(text => first_format(text, cells => cells.size >= 4))
  }

  best: read Format? = votes.min_by(
    vote => (
      -votes.count(other => other.separator == vote.separator),
      Int(vote.separator),
      -votes.count(other => other == vote),
    )
  )
  best else Format { separator: :commas, column_count: 1 }
}

// A number that still ends in a comma was split at the wrong mark.
fn is_cleanly_split(cells: [Text]) -> Bool {
  may_be_part(cells.filter(cell => not cell.ends_with(",")))
}

fn first_format(text: Str, is_wanted: fn([Text]) -> Bool) -> Format? {
  for separator in Separator.all {
    cells = split(text, separator) else continue
    if is_wanted(cells) { return Format { separator, column_count: cells.size } }
  }

  none
}

// KiCad writes its headings as a comment.
pub fn headings_in(text: Str, separator: Separator) -> List<Text>? {
  if separator != :spaces { return split(text.trim_prefix("#"), separator) }
  join_axes(try split(text.trim_start_chars(comment_start), separator))
}

// Protel's "Mid X Mid Y" is two headings, though nothing marks them off from the spaces around.
fn join_axes(words: [Text]) -> List<Text> {
  var joined = List<Text>(), at = 0
  while at < words.size {
    if words[at..] is [first, "X", second, "Y", ..] and first == second {
      joined.extend(["{first} X", "{first} Y"])
      at += 4
    } else {
      joined.push(words[at])
      at += 1
    }
  }

  joined
}
