// What's drawn, as a CSV file for a placement machine.
import csv
import ./board { Board, Spot }
import ./cells { read_measure }
import ./sheet { is_comment }

const headings: List<Text> = ["Ref", "Package", "X (mm)", "Y (mm)", "Rot", "Side"]

pub fn write_positions(board: Board) -> Text {
  lines = in_file_order(board).map(spot => csv_line(cells_of(spot)))
  "\u{feff}{csv_line(headings)}{lines.join("")}"
}

// Scaling or flipping can take a position past the largest number that a file may have.
pub fn count_too_far(board: Board) -> Int {
  board.spots().count(
    spot => [spot.center.x, spot.center.y].any(it => read_measure(four_decimals(it)) is none)
  )
}

fn in_file_order(board: Board) -> List<Spot> { board.spots().sorted_by(spot => spot.part.line) }

fn cells_of(spot: Spot) -> List<Text> {
  [
    spot.part.name,
    spot.part.package,
    four_decimals(spot.center.x),
    four_decimals(spot.center.y),
    four_decimals(spot.part.degrees),
    spot.part.side.name,
  ]
}

fn four_decimals(number: F64) -> Text {
  text = number.to_fixed(4)
  if text == "-0.0000" { "0.0000" } else { text }
}

// A machine matches names exactly, so they aren't marked to keep a spreadsheet from running them.
fn csv_line(cells: [Text]) -> Text {
  var line = ""
  csv.add_exact_row(edit line, cells, ',')

  // Without quotes, a name such as #1 would comment its line out.
  if is_comment(line) and line.cut(',') is (name, some(rest)) { return "\"{name}\",{rest}" }
  line
}
