// A cell too many or too few shifts the ones after it, which might still read as numbers.
import ./cells { is_value, read_side, split }
import ./columns { Columns, Field }
import ./sheet { Format, Sheet }

// How many cells a line has, with and without the blank ones at its end.
pub data Length { cells: Int, filled: Int }

fn Length.of(cells: [Text]) -> Length {
  Length {
    cells: cells.size,
    filled: (cells.find_last_where(cell => not cell.is_empty()) else -1) + 1,
  }
}

// Whether a row has a cell for each column, and no more than the file's style allows.
pub fn lines_up(cells: [Text], format: Format) -> Bool {
  count = format.column_count

  // Protel ends each row with a comment of any number of words.
  if format.separator == :spaces and format.headings.last() == "Comment" {
    return cells.size >= count - 1
  }

  // Either the row or the headings may end in spare separators.
  if cells.size >= count { return cells[count..].all(cell => cell.is_empty()) }
  format.headings.size == count and format.headings[cells.size..].all(heading => heading.is_empty())
}

// The length of an ordinary row, which is never less than that of the headings.
pub fn usual_length(sheet: Sheet) -> Length {
  format = sheet.format
  named = if format.headings.is_empty() {
    format.column_count
  } else {
    Length.of(format.headings).filled
  }

  // The length of a free comment says nothing.
  if format.separator == :spaces { return Length { cells: named, filled: named } }
  lengths = sheet.rows
    .filter_map(line => split(line.text, format.separator))
    .filter(cells => lines_up(cells, format))
    .map(cells => Length.of(cells))
  Length {
    cells: max(named, median(lengths.map(length => length.cells)) else named),
    filled: max(named, median(lengths.map(length => length.filled)) else named),
  }
}

fn median(numbers: [Int]) -> Int? { numbers.sorted().get((numbers.size - 1) / 2) }

// A spare separator or a free comment leaves room for a shift. So a row that's longer than usual is
// in doubt, if what follows the last column in use may have been pushed out of it.
pub fn may_be_shifted(cells: [Text], format: Format, columns: Columns, usual: Length) -> Bool {
  length = Length.of(cells)
  extra = max(length.cells - usual.cells, length.filled - usual.filled)
  if extra <= 0 or (format.separator == :spaces and side_shows_shifts(columns)) { return false }

  (field, last) = last_in_use(columns) else return false
  after = cells.slice(last + 1, cells.size) else return false
  after.first_items(extra).any(cell => could_hold(field, cell))
}

// Only words have spaces in them, so if just numbers follow the side, any shift makes it
// unreadable.
fn side_shows_shifts(columns: Columns) -> Bool {
  side = columns.positions.get(:side) else return false
  (_, last) = last_in_use(columns) else return false
  numbers = columns.positions.count((field, at) => field is :x | :y | :rotation and at > side)
  numbers == last - side
}

fn last_in_use(columns: Columns) -> (Field, Int)? {
  columns.positions.map((field, at) => (field, at)).max_by(((_, at)) => at)
}

fn could_hold(field: Field, cell: Str) -> Bool {
  match field {
    :reference | :package => not cell.is_empty()
    :x | :y | :rotation => is_value(cell)
    :side => read_side(cell) is not none
  }
}
