// Lays a file's rows out as a board, in millimeters, as seen from the top.
import ./cells { Side }
import ./geometry { Bounds, Outline, Point }
import ./packages { Dimensions, SizeTable, to_float }
import ./rows { Flaw, Part, Row }
import ./sheet { Line }
import ./units { Unit }

// The ways in which the underside's positions may need to be mirrored back. The last two are about
// the middle of the top side's parts, since a placement file doesn't say where the board's edge is.
pub table Flip | label: Str {
  as_written   | "As written"
  negate_x     | "X negated"
  negate_y     | "Y negated"
  left_right   | "Flipped in X"
  top_bottom   | "Flipped in Y"
}

// The things that a file leaves unsaid.
pub data Reading { unit: Unit, flip: Flip = :as_written, are_angles_from_below: Bool = false }

// A part that's drawn with its outline. If its rotation is as seen from below, then from the top
// it's a mirror image.
pub data Outlined { part: Part, size: Dimensions, outline: Outline, is_mirror_image: Bool }

// A part whose position is known, whether or not its size is.
pub data Spot { part: Part, center: Point }

// A row that couldn't be read as a part.
pub data Unplaced { line: Line, name: Text, flaw: Flaw }

// A row is placed if it has an outline, or else a cross because it has no size.
// Only this file can build one, so every board keeps the claims of `lay_out`.
pub type Board {
  pub readonly outlined: List<Outlined>,
  pub readonly unsized: List<Spot>,
  pub readonly unplaced: List<Unplaced>,
}

pub fn lay_out(rows: [Row], sizes: SizeTable, reading: Reading) -> Board {
  // No row is lost, and none is counted twice.
  claim result.outlined.size + result.unsized.size + result.unplaced.size == rows.size
  claim every row in rows { result.accounts_for(row, sizes) }
  claim every number: Int {
    result.times_laid_out(number) == rows.count(row => line_of(row) == number)
  }

  // No size is guessed.
  claim every outlined in result.outlined { has_listed_size(outlined, sizes) }

  // Each part is where its row says, and is turned as its row says.
  spec axis = middle_of_top(rows)
  claim every outlined in result.outlined {
    is_at(outlined.part, outlined.outline.center, reading, axis)
  }

  claim every spot in result.unsized { is_at(spot.part, spot.center, reading, axis) }
  claim every outlined in result.outlined { is_turned_as_written(outlined, reading) }

  middle = middle_of_top(rows)
  var board = Board { outlined: [], unsized: [], unplaced: [] }
  for row in rows {
    match row.content {
      :flawed(flaw) => board.unplaced.push(Unplaced { line: row.line, name: row.name, flaw })
      :part(part) => {
        center = center_of(part, reading, middle)
        if sizes.size_of(part.package) is some(size) {
          is_mirror_image = part.side == :bottom and reading.are_angles_from_below
          degrees = if is_mirror_image { -part.degrees } else { part.degrees }
          outline = Outline(center, to_float(size.width), to_float(size.height), degrees)
          board.outlined.push(Outlined { part, size, outline, is_mirror_image })
        } else {
          board.unsized.push(Spot { part, center })
        }
      }
    }
  }

  board
}

spec fn Board.accounts_for(self, row: Row, sizes: SizeTable) -> Bool {
  match row.content {
    :flawed(flaw) => @unplaced.has(Unplaced { line: row.line, name: row.name, flaw })
    :part(part) if sizes.size_of(part.package) is none =>
      @unsized.any(spot => identical(spot.part, part))
    :part(part) => @outlined.any(outlined => identical(outlined.part, part))
  }
}

pub spec fn Board.times_laid_out(self, number: Int) -> Int {
  @times_drawn(number) + @times_undrawn(number)
}

pub spec fn Board.times_drawn(self, number: Int) -> Int {
  @outlined.count(outlined => outlined.part.line == number)
}

pub spec fn Board.times_undrawn(self, number: Int) -> Int {
  @unsized.count(spot => spot.part.line == number)
    + @unplaced.count(unplaced => unplaced.line.number == number)
}

pub spec fn line_of(row: Row) -> Int {
  if row.content is :part(part) { part.line } else { row.line.number }
}

spec fn has_listed_size(outlined: Outlined, sizes: SizeTable) -> Bool {
  sizes.lists(outlined.part.package, outlined.size)
    and identical(outlined.outline.width, F64(outlined.size.width.units) / 1000.0)
    and identical(outlined.outline.height, F64(outlined.size.height.units) / 1000.0)
}

spec fn is_at(part: Part, center: Point, reading: Reading, axis: Point) -> Bool {
  x = match (part.side, reading.flip) {
    (:bottom, :negate_x) => -part.x
    (:bottom, :left_right) => 2.0 * axis.x - part.x
    else => part.x
  }

  y = match (part.side, reading.flip) {
    (:bottom, :negate_y) => -part.y
    (:bottom, :top_bottom) => 2.0 * axis.y - part.y
    else => part.y
  }

  scale = match reading.unit {
    :millimeter => 1.0
    :inch => 25.4
    :mil => 0.0254
  }

  identical(center, Point { x: x * scale, y: y * scale })
}

spec fn is_turned_as_written(outlined: Outlined, reading: Reading) -> Bool {
  is_reversed = outlined.part.side == :bottom and reading.are_angles_from_below
  outlined.outline.is_turned_by(
    if is_reversed { -outlined.part.degrees } else { outlined.part.degrees }
  ) and outlined.is_mirror_image == is_reversed
}

// This is in the file's own units.
fn middle_of_top(rows: [Row]) -> Point {
  var centers = List<Bounds>()
  for row in rows {
    if row.content is :part(part) and part.side == :top {
      centers.push(Bounds.at(Point { x: part.x, y: part.y }))
    }
  }

  Bounds.around(centers)?.center() else Point { x: 0.0, y: 0.0 }
}

fn center_of(part: Part, reading: Reading, middle: Point) -> Point {
  flip = if part.side == :bottom { reading.flip } else { Flip.as_written }
  (x, y) = match flip {
    :as_written => (part.x, part.y)
    :negate_x => (-part.x, part.y)
    :negate_y => (part.x, -part.y)
    :left_right => (2.0 * middle.x - part.x, part.y)
    :top_bottom => (part.x, 2.0 * middle.y - part.y)
  }

  Point { x: x * reading.unit.millimeters, y: y * reading.unit.millimeters }
}

pub fn Board.placed_count(self) -> Int { @outlined.size + @unsized.size }

// Every part that's placed.
pub fn Board.spots(self) -> List<Spot> {
  @outlined.map(outlined => Spot { part: outlined.part, center: outlined.outline.center })
    + @unsized
}

// What one side's parts span, or none if it has no parts.
pub fn Board.bounds_of(self, side: Side) -> Bounds? { @bounds_where(part => part.side == side) }

pub fn Board.bounds_where(self, is_wanted: fn(Part) -> Bool) -> Bounds? {
  var boxes = List<Bounds>()
  for outlined in @outlined {
    if is_wanted(outlined.part) { boxes.push(outlined.outline.bounds()) }
  }

  for spot in @unsized {
    if is_wanted(spot.part) { boxes.push(Bounds.at(spot.center)) }
  }

  Bounds.around(boxes)
}

pub fn Board.bounds(self) -> Bounds? {
  Bounds.around(Side.all.filter_map(side => @bounds_of(side)))
}
