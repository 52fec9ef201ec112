import ./board { Flip, Reading, lay_out }
import ./cells { Side }
import ./helpers { board_of, rows_of, standard_sizes }
import ./units { Unit }

fn saved_lines(board: Board) -> List<Text> {
  write_positions(board).lines()[1..].map(line => Text(line))
}

test "the file has a byte-order mark, its headings, and outlines and crosses in the rows' order" {
  board = board_of("J1,USB,1,2,0,B\nR1,0603,3,4,450,T\nbad\nJ2,,5,6,-90,T\n,0402,7,8,0,B")
  expect write_positions(board)
    == "\u{feff}Ref,Package,X (mm),Y (mm),Rot,Side\r\n"
      + "J1,USB,1.0000,2.0000,0.0000,bottom\r\n"
      + "R1,0603,3.0000,4.0000,450.0000,top\r\n"
      + "J2,,5.0000,6.0000,-90.0000,top\r\n"
      + ",0402,7.0000,8.0000,0.0000,bottom\r\n"
}

test "a number is rounded to four decimals, with no exponent, comma or minus zero" {
  (written, saved) = each(
    ("-0", "0.0000"),
    ("-0.00004", "0.0000"),
    ("-0.00006", "-0.0001"),
    ("1e-9", "0.0000"),
    ("1.23454", "1.2345"),
    ("9.99996", "10.0000"),
    ("-1234.5", "-1234.5000"),
    ("1e9", "1000000000.0000"),
  )
  expect saved_lines(board_of("R1,0603,{written},{written},{written},top"))
    == ["R1,0603,{saved},{saved},{saved},top"]
}

test "a name is the row's own, and is quoted only where it has to be" {
  (name, as_ref, as_package) = each(
    ("a b;c", "a b;c", "a b;c"),
    ("a,b", `"a,b"`, `"a,b"`),
    (`5"`, `"5"""`, `"5"""`),
    ("+5V", "+5V", "+5V"),
    ("=A1", "=A1", "=A1"),
    ("#1", `"#1"`, "#1"),
    ("#1,2", `"#1,2"`, `"#1,2"`),
    ("#REF!", "#REF!", "#REF!"),
  )
  expect saved_lines(board_of("X\tY\tRot\tSide\tRef\tPackage\n1\t2\t3\tT\t{name}\t{name}"))
    == ["{as_ref},{as_package},1.0000,2.0000,3.0000,top"]
}

test "the parts that are too far out are those that aren't read back" {
  (position, flip, count) = each(
    ("1e9,-1e9", Flip.as_written, 0),
    ("0,0", Flip.left_right, 0),
    ("-0.0001,0", Flip.left_right, 1),
    ("0,0.0001", Flip.top_bottom, 1),
  )
  rows = rows_of("R1,0603,5e8,-5e8,0,top\nJ1,USB,{position},0,bottom")
  board = lay_out(rows, standard_sizes, Reading { unit: :millimeter, flip })
  expect count_too_far(board) == count and board_of(write_positions(board)).unplaced.size == count
}

table Piece | text: Str {
  letter    | "a"
  chinese   | "插"
  comma     | ","
  semicolon | ";"
  quote     | "\""
  equals    | "="
  hash      | "#"
  error     | "#REF!"
  mention   | "unit: mil"
  space     | " "
  tab       | "\t"
  backslash | "\\"
  mark      | "\u{feff}"
}

fn quoted(pieces: [Piece]) -> Text {
  "\"{pieces.map(piece => piece.text).join("").replace("\"", "\"\"")}\""
}

test "every name of up to three odd pieces is read back the same" {
  set_time_limit(120s)
  (first, second) = (each(Piece.all), each(Piece.all))
  names = [quoted([first]), quoted([first, second])]
    + Piece.all.map(third => quoted([first, second, third]))
  lines = names.map(name => "1,2,3,top,{name},{name}\n")
  board = board_of("X,Y,Rot,Side,Ref,Package\n{lines.join("")}")
  expect board.unsized.size == names.size and board_of(write_positions(board)) == board
}

// `x`, `y` and `degrees` are in hundred-thousandths, so that saving has to round them.
data Written { name: List<Piece>, has_size: Bool, x: i32, y: i32, degrees: i32, side: Side }

fn Written.line(self) -> Text {
  numbers = [@x, @y, @degrees].map(number => "{number}e-5").join(",")
  "{numbers},{@side.label},{quoted(@name)},{if @has_size { "SOT-23" } else { "USB" }}\n"
}

// Half of the last decimal, and a little for an F64's own rounding.
const rounding = 0.00005 + 1e-9

test "opened again, the file draws the same board, and saves the same lines" (
  parts: List<Written>,
  unit: Unit,
  flip: Flip,
  are_angles_from_below: Bool,
) {
  rows = rows_of("X,Y,Rot,Side,Ref,Package\n{parts.map(part => part.line()).join("")}")
  board = lay_out(rows, standard_sizes, Reading { unit, flip, are_angles_from_below })
  file = write_positions(board)
  again =
    lay_out(rows_of(file), standard_sizes, Reading { unit: :millimeter, are_angles_from_below })
  expect again.spots().size == parts.size and again.outlined.size == board.outlined.size
  expect write_positions(again) == file

  // Both files have a part on each line from the second, so the same lines mean the same order.
  for i, spot in again.spots() {
    drawn = board.spots()[i]
    expect (spot.part.line, spot.part.name, spot.part.package, spot.part.side)
      == (drawn.part.line, drawn.part.name, drawn.part.package, drawn.part.side)
    expect spot.center.x.is_near(drawn.center.x, rounding)
    expect spot.center.y.is_near(drawn.center.y, rounding)
    expect spot.part.degrees.is_near(drawn.part.degrees, rounding)
  }

  // A corner also moves a little as its outline turns.
  for i, outlined in again.outlined {
    expect outlined.is_mirror_image == board.outlined[i].is_mirror_image
    for j, corner in outlined.outline.corners() {
      drawn = board.outlined[i].outline.corners()[j]
      expect corner.x.is_near(drawn.x, 0.00006) and corner.y.is_near(drawn.y, 0.00006)
    }
  }
}
