// Points and rotated rectangles. Lengths are in millimeters, Y points up, and angles are in degrees
// counterclockwise.

// Outlines that only touch can seem to cross after rounding, so an overlap has to be deeper than a
// micron. The extra nanometer stops rounding from deciding an overlap of exactly one micron.
const touch_tolerance = 0.001 + 1e-6

pub data Point { x: F64, y: F64 }

// An upright rectangle.
pub data Bounds { left: F64, bottom: F64, right: F64, top: F64 }

pub fn Bounds.at(point: Point) -> Bounds {
  Bounds { left: point.x, bottom: point.y, right: point.x, top: point.y }
}

// Returns none if there's nothing to go around.
pub fn Bounds.around(boxes: [Bounds]) -> Bounds? {
  var all = try boxes.first()
  for box in boxes {
    all.left = min(all.left, box.left)
    all.bottom = min(all.bottom, box.bottom)
    all.right = max(all.right, box.right)
    all.top = max(all.top, box.top)
  }

  all
}

pub fn Bounds.width(self) -> F64 { @right - @left }
pub fn Bounds.height(self) -> F64 { @top - @bottom }
pub fn Bounds.longest_side(self) -> F64 { max(@width(), @height()) }

pub fn Bounds.center(self) -> Point {
  Point { x: (@left + @right) / 2.0, y: (@bottom + @top) / 2.0 }
}

pub fn Bounds.grown(self, margin: F64) -> Bounds {
  Bounds {
    left: @left - margin,
    bottom: @bottom - margin,
    right: @right + margin,
    top: @top + margin,
  }
}

pub fn Bounds.has(self, point: Point) -> Bool {
  @left <= point.x <= @right and @bottom <= point.y <= @top
}

// A rectangle that's turned about its center. It lies between `start` and `end` along X. Those are
// in whole microns, so that outlines can be sorted by them.
pub type Outline {
  pub readonly center: Point,
  pub readonly width: F64,
  pub readonly height: F64,
  pub readonly start: Int,
  pub readonly end: Int,
  cos: F64,
  sin: F64,
}

pub fn Outline.new(center: Point, width: F64, height: F64, degrees: F64) -> Outline {
  radians = degrees.floor_mod(360.0).to_radians()
  radius = width.hypot(height) / 2.0
  start = ((center.x - radius) * 1000.0).floor().to_int_clamped()
  end = ((center.x + radius) * 1000.0).ceil().to_int_clamped()
  Outline { center, width, height, start, end, cos: radians.cos(), sin: radians.sin() }
}

pub spec fn Outline.is_turned_by(self, degrees: F64) -> Bool {
  radians = degrees.floor_mod(360.0).to_radians()
  identical((@cos, @sin), (radians.cos(), radians.sin()))
}

// The corners go counterclockwise.
pub fn Outline.corners(self) -> List<Point> {
  [(-0.5, -0.5), (0.5, -0.5), (0.5, 0.5), (-0.5, 0.5)].map(((across, up)) => Point {
    x: @center.x + across * @width * @cos - up * @height * @sin,
    y: @center.y + across * @width * @sin + up * @height * @cos,
  })
}

pub fn Outline.bounds(self) -> Bounds {
  (across, up) = (@reach(1.0, 0.0), @reach(0.0, 1.0))
  Bounds {
    left: @center.x - across,
    bottom: @center.y - up,
    right: @center.x + across,
    top: @center.y + up,
  }
}

// How far the outline extends from its center, along the unit vector (x, y).
fn Outline.reach(self, x: F64, y: F64) -> F64 {
  (@width * (x * @cos + y * @sin).abs() + @height * (y * @cos - x * @sin).abs()) / 2.0
}

fn depth_along(a: Outline, b: Outline, x: F64, y: F64) -> F64 {
  distance = ((b.center.x - a.center.x) * x + (b.center.y - a.center.y) * y).abs()
  a.reach(x, y) + b.reach(x, y) - distance
}

// How far `other` would have to move to get past the nearest of this outline's edges.
fn Outline.depth_of(self, other: Outline) -> F64 {
  min(depth_along(self, other, @cos, @sin), depth_along(self, other, -@sin, @cos))
}

// Two rectangles are apart exactly when an edge of one of them has the whole of the other beyond
// it.
pub fn overlap(a: Outline, b: Outline) -> Bool {
  if a.end < b.start or b.end < a.start { return false }
  a.depth_of(b) > touch_tolerance and b.depth_of(a) > touch_tolerance
}

// The shortest move that would part two outlines that overlap.
pub fn overlap_depth(a: Outline, b: Outline) -> F64 { min(a.depth_of(b), b.depth_of(a)) }
