// Turns a board's millimeters into a drawing's coordinates, in which Y points down.
import ./board { Board, Outlined }
import ./cells { Side }
import ./geometry { Bounds, Outline, Point }

// `frame` is the part of the board's plane that's drawn.
pub type Scene { frame: Bounds, is_turned_over: Bool }

pub fn Scene.new(bounds: Bounds?, is_turned_over: Bool = false) -> Scene {
  parts = bounds else Bounds.at(Point { x: 0.0, y: 0.0 })
  Scene { frame: parts.grown(max(1.0, parts.longest_side() * 0.05)), is_turned_over }
}

pub fn Scene.at(self, point: Point) -> Point {
  Point { x: if @is_turned_over { 0.0 - point.x } else { point.x }, y: 0.0 - point.y }
}

pub fn Scene.width(self) -> F64 { @frame.width() }

pub fn Scene.height(self) -> F64 { @frame.height() }

// Roughly a pixel, while the whole board is in view.
pub fn Scene.dot(self) -> F64 { max(@width(), 2.0 * @height()) / 640.0 }

fn Scene.top_left(self) -> Point {
  @at(Point { x: if @is_turned_over { @frame.right } else { @frame.left }, y: @frame.top })
}

pub fn Scene.view_box(self) -> Text {
  corner = @top_left()
  [corner.x, corner.y, @width(), @height()].map(short).join(" ")
}

// Where a point is in the drawing, from 0 to 1 each way.
pub fn Scene.share_of(self, point: Point) -> Point {
  (drawn, corner) = (@at(point), @top_left())
  Point { x: (drawn.x - corner.x) / @width(), y: (drawn.y - corner.y) / @height() }
}

pub fn Scene.coordinates(self, point: Point) -> Text {
  drawn = @at(point)
  "{short(drawn.x)},{short(drawn.y)}"
}

// Adding zero turns -0 into 0.
fn short(number: F64) -> Text { "{number.round_to(3) + 0.0}" }

fn Scene.path(self, points: [Point]) -> Text {
  "M{points.map(point => @coordinates(point)).join(" ")}"
}

pub fn Scene.outline_path(self, outline: Outline) -> Text { "{@path(outline.corners())}Z" }

pub fn Scene.side_path(self, board: Board, side: Side) -> Text {
  var path = ""
  for outlined in board.outlined {
    if outlined.part.side == side { path.add(@outline_path(outlined.outline)) }
  }

  path
}

// A line of no length at each part, which a round cap turns into a dot.
pub fn Scene.dots_path(self, board: Board, side: Side) -> Text {
  spots = board.spots().filter(spot => spot.part.side == side)
  spots.map(spot => "M{@coordinates(spot.center)}h0").join("")
}

// The edge that's on the left at 0°, as seen from where the part's rotation is measured.
pub fn Scene.marked_edge(self, outlined: Outlined) -> Text {
  corners = outlined.outline.corners()
  @path(if outlined.is_mirror_image { [corners[2], corners[1]] } else { [corners[3], corners[0]] })
}

// A power of ten that gives from 3 to 30 squares.
pub fn Scene.grid_step(self) -> F64 { 10.0.pow((@frame.longest_side() / 3.0).log10().floor()) }

pub fn Scene.grid_label(self) -> Text { "{short(@grid_step())} mm grid" }

// The grid runs well past the frame, to fill a window of any shape.
pub fn Scene.grid_path(self) -> Text {
  (step, middle) = (@grid_step(), @frame.center())
  far = @frame.grown(60.0 * step)
  var path = ""
  for line in -60..=60 {
    x = ((middle.x / step).round() + F64(line)) * step
    y = ((middle.y / step).round() + F64(line)) * step
    path.add(@path([Point { x, y: far.bottom }, Point { x, y: far.top }]))
    path.add(@path([Point { x: far.left, y }, Point { x: far.right, y }]))
  }

  path
}

// Places a name that's set at a size of 10, so that it runs along its outline, fits inside it, and
// is never upside down.
pub fn Scene.name_transform(self, outline: Outline, name: Str) -> Text {
  corners = outline.corners().map(corner => @at(corner))
  (from, to) = (corners[0], corners[if outline.width >= outline.height { 1 } else { 3 }])
  slope = (to.y - from.y).atan2(to.x - from.x).to_degrees().round()
  upright = (slope + 90.0).floor_mod(180.0) - 90.0
  (long, narrow) = (max(outline.width, outline.height), min(outline.width, outline.height))
  size = min(min(0.7 * narrow, 2.2), 1.25 * long / F64(name.char_count()))
  "translate({@coordinates(outline.center)}) rotate({short(upright)}) scale({short(size / 10.0)})"
}
