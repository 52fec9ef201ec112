// A cell too many or too few shifts the ones after it, which might still read as numbers.
import ./cells { is_value, read_side, split }
import ./columns { Columns, Field }
import ./sheet { Format, Sheet }

// How many cells a line has, with and without the blank ones at its end.
pub data CellCount { all: Int, filled: Int }

fn CellCount.of(cells: [Text]) -> CellCount {
  CellCount {
    all: cells.size,
    filled: (cells.find_last_where(cell => not cell.is_empty()) else -1) + 1,
  }
}

// Whether a row has a cell for each column, and no more than the file's style allows.
pub fn lines_up(cells: [Text], format: Format) -> Bool {
  count = format.column_count

  // Protel ends each row with a comment of any number of words.
  if format.separator == :spaces and format.headings.last() == "Comment" {
    return cells.size >= count - 1
  }

  // Either the row or the headings may end in spare separators.
  if cells.size >= count { return cells[count..].all(cell => cell.is_empty()) }
  format.headings.size == count and format.headings[cells.size..].all(heading => heading.is_empty())
}

// The cells of an ordinary row, which are never fewer than the headings.
pub fn usual_cell_count(sheet: Sheet) -> CellCount {
  format = sheet.format
  named = if format.headings.is_empty() {
    format.column_count
  } else {
    CellCount.of(format.headings).filled
  }

  // A free comment may have any number of words, so counting them says nothing.
  if format.separator == :spaces { return CellCount { all: named, filled: named } }
  counts = sheet.rows
    .filter_map(line => split(line.text, format.separator))
    .filter(cells => lines_up(cells, format))
    .map(cells => CellCount.of(cells))
  CellCount {
    all: max(named, median(counts.map(count => count.all)) else named),
    filled: max(named, median(counts.map(count => count.filled)) else named),
  }
}

fn median(numbers: [Int]) -> Int? { numbers.sorted().get((numbers.size - 1) / 2) }

// A spare separator or a free comment leaves room for a shift. So a row that's longer than usual is
// in doubt, if what follows the last column in use may have been pushed out of it.
pub fn may_be_shifted(cells: [Text], format: Format, columns: Columns, usual: CellCount) -> Bool {
  count = CellCount.of(cells)
  extra = max(count.all - usual.all, count.filled - usual.filled)
  if extra <= 0 or (format.separator == :spaces and side_shows_shifts(columns)) { return false }

  (field, last) = last_in_use(columns) else return false
  after = cells.slice(last + 1, cells.size) else return false
  after.first_items(extra).any(cell => could_hold(field, cell))
}

// Only words have spaces in them, so if just numbers follow the side, any shift makes it
// unreadable.
fn side_shows_shifts(columns: Columns) -> Bool {
  side = columns.positions.get(:side) else return false
  (_, last) = last_in_use(columns) else return false
  numbers = columns.positions.count((field, at) => field is :x | :y | :rotation and at > side)
  numbers == last - side
}

fn last_in_use(columns: Columns) -> (Field, Int)? {
  columns.positions.map((field, at) => (field, at)).max_by(((_, at)) => at)
}

fn could_hold(field: Field, cell: Str) -> Bool {
  match field {
    :reference | :package => not cell.is_empty()
    :x | :y | :rotation => is_value(cell)
    :side => read_side(cell) is not none
  }
}
