// What's drawn, as a CSV file for a placement machine.
import csv
import ./board { Board, Reading, Spot, lay_out, line_of }
import ./cells { read_measure }
import ./columns { Columns }
import ./geometry { Point }
import ./packages { SizeTable }
import ./rows { Part, read_rows }
import ./sheet { Sheet, is_comment }

const headings: List<Text> = ["Ref", "Package", "X (mm)", "Y (mm)", "Rot", "Side"]

pub fn write_positions(board: Board) -> Text {
  claim result
    == "\u{feff}"
      + csv_line(headings)
      + in_file_order(board).map(spot => csv_line(cells_of(spot))).join("")

  lines = in_file_order(board).map(spot => csv_line(cells_of(spot)))
  "\u{feff}{csv_line(headings)}{lines.join("")}"
}

// Scaling or flipping can take a position past the largest number that a file may have.
pub fn count_too_far(board: Board) -> Int {
  board.spots().count(
    spot => [spot.center.x, spot.center.y].any(it => read_measure(four_decimals(it)) is none)
  )
}

fn in_file_order(board: Board) -> List<Spot> {
  claim every i in 1..result.size { result[i - 1].part.line <= result[i].part.line }

  // Each outline and each cross is saved where it's drawn, and nothing else is saved.
  claim result.size == board.outlined.size + board.unsized.size
  claim every outlined in board.outlined {
    has_part_at(result, outlined.part, outlined.outline.center)
  }

  claim every cross in board.unsized { has_part_at(result, cross.part, cross.center) }

  // No part is put on the board twice.
  claim every number: Int {
    times_saved(result, number)
      == board.times_laid_out(number)
        - board.unplaced.count(unplaced => unplaced.line.number == number)
  }

  board.spots().sorted_by(spot => spot.part.line)
}

spec fn has_part_at(spots: [Spot], part: Part, center: Point) -> Bool {
  spots.any(spot => identical((spot.part, spot.center), (part, center)))
}

spec fn times_saved(spots: [Spot], number: Int) -> Int {
  spots.count(spot => spot.part.line == number)
}

// From the customer's text to what's saved, each row that reads as a part is there exactly once.
pub proof fn each_part_is_saved_once(
  text: Str,
  columns: Columns,
  sizes: SizeTable,
  reading: Reading,
  at: Int,
) {
  claim if Sheet.from_text(text) returns sheet
      and read_rows(sheet, columns) returns rows
      and lay_out(rows.all, sizes, reading) returns board
      and in_file_order(board) returns spots
      and 0 <= at < rows.all.size {
    times_saved(spots, rows.all[at].line.number) == Int(rows.all[at].content is :part(_))
  }

  if Sheet.from_text(text) returns sheet
      and read_rows(sheet, columns) returns rows
      and lay_out(rows.all, sizes, reading) returns board
      and in_file_order(board) returns spots
      and 0 <= at < rows.all.size {
    number = rows.all[at].line.number
    prove rows.all.count(row => line_of(row) == number)
      == sheet.rows.count(line => line.number == number)

    // A line is laid out at most once, so it can't be both saved and unplaced.
    prove board.times_laid_out(number) <= 1
    if rows.all[at].content is :part(_) {
      prove times_saved(spots, number) >= 1
    } else {
      prove board.unplaced.count(unplaced => unplaced.line.number == number) >= 1
    }
  }
}

fn cells_of(spot: Spot) -> List<Text> {
  claim result.size == 6 and result[0] == spot.part.name and result[1] == spot.part.package
  claim is_rounded(result[2], spot.center.x) and is_rounded(result[3], spot.center.y)
  claim is_rounded(result[4], spot.part.degrees)
  claim result[5] == (if spot.part.side == :top { "top" } else { "bottom" })

  [
    spot.part.name,
    spot.part.package,
    four_decimals(spot.center.x),
    four_decimals(spot.center.y),
    four_decimals(spot.part.degrees),
    spot.part.side.name,
  ]
}

spec fn is_rounded(cell: Str, number: F64) -> Bool {
  cell != "-0.0000"
    and (cell == number.to_fixed(4) or (cell == "0.0000" and number.to_fixed(4) == "-0.0000"))
}

fn four_decimals(number: F64) -> Text {
  text = number.to_fixed(4)
  if text == "-0.0000" { "0.0000" } else { text }
}

// A machine matches names exactly, so they aren't marked to keep a spreadsheet from running them.
fn csv_line(cells: [Text]) -> Text {
  var line = ""
  csv.add_exact_row(edit line, cells, ',')

  // Without quotes, a name such as #1 would comment its line out.
  if is_comment(line) and line.cut(',') is (name, some(rest)) { return "\"{name}\",{rest}" }
  line
}
