fn bar(x: F64, y: F64, degrees: F64) -> Outline { Outline(Point { x, y }, 4.0, 1.0, degrees) }

test "outlines that only touch don't overlap" {
  expect not overlap(bar(0.1, 0.0, 0.0), bar(4.1, 0.0, 180.0))
  expect overlap(bar(0.1, 0.0, 0.0), bar(4.09, 0.0, 180.0))
}

test "outlines collide if they cross by more than a micron, wherever they are" {
  (depth, collides) = each((0.0, false), (0.0009, false), (0.001, false), (0.00101, true))
  (x, y) = each((0.0, 0.0), (0.1, 0.7), (12.345, -67.891), (-25_400.0, 9_999.9))
  degrees = each(0.0, 30.0, 90.0, 225.0)

  // The second bar is at the first one's end, or along its side.
  (along, across) = each((4.0 - depth, 0.0), (0.0, 1.0 - depth))
  (cos, sin) = (degrees.to_radians().cos(), degrees.to_radians().sin())
  first = bar(x, y, degrees)
  second = bar(x + along * cos - across * sin, y + along * sin + across * cos, degrees)
  expect overlap(first, second) == collides and overlap(second, first) == collides
}

test "a corner collides with an edge by the same micron, whichever outline is first" {
  (depth, collides) = each((0.0009, false), (0.0011, true))
  edge = Outline(Point { x: 0.0, y: 0.0 }, 2.0, 2.0, 0.0)
  corner = Outline(Point { x: 1.0 + 2.0.sqrt() - depth, y: 0.0 }, 2.0, 2.0, 45.0)
  expect overlap(edge, corner) == collides and overlap(corner, edge) == collides
}

test "turning an outline can make it hit its neighbor" {
  expect not overlap(bar(0.0, 0.0, 0.0), bar(0.0, 2.0, 0.0))
  expect overlap(bar(0.0, 0.0, 0.0), bar(0.0, 2.0, 90.0))
  expect overlap_depth(bar(0.0, 0.0, 0.0), bar(0.0, 2.0, 90.0)).is_near(0.5, 1e-9)
}

test "angles turn counterclockwise, and slanted neighbors can share their bounds" {
  expect overlap(bar(0.0, 0.0, 45.0), bar(1.0, 1.0, 45.0))
  expect not overlap(bar(0.0, 0.0, -45.0), bar(1.0, 1.0, 315.0))
}

test "outlines overlap when they cross with no corner inside, or one holds the other" {
  expect overlap(bar(0.0, 0.0, 0.0), bar(0.0, 0.0, 90.0))
  expect overlap(bar(0.0, 0.0, 10.0), Outline(Point { x: 0.0, y: 0.0 }, 20.0, 20.0, 0.0))
}

data Shape { x: u8, y: u8, width: u8, height: u8, degrees: i16 }

fn Shape.outline(self) -> Outline {
  center = Point { x: F64(@x) / 20.0, y: F64(@y) / 20.0 }
  Outline(center, 0.5 + F64(@width) / 20.0, 0.5 + F64(@height) / 20.0, F64(@degrees))
}

// This is positive if `point` is to the left of the line.
fn leftness(from: Point, to: Point, point: Point) -> F64 {
  (to.x - from.x) * (point.y - from.y) - (to.y - from.y) * (point.x - from.x)
}

fn clip(polygon: [Point], from: Point, to: Point) -> List<Point> {
  var kept = List<Point>()
  for i, point in polygon {
    next = polygon[(i + 1) % polygon.size]
    (here, there) = (leftness(from, to, point), leftness(from, to, next))
    if here >= 0.0 { kept.push(point) }
    if (here >= 0.0) != (there >= 0.0) {
      share = here / (here - there)
      kept.push(Point {
        x: point.x + share * (next.x - point.x),
        y: point.y + share * (next.y - point.y),
      })
    }
  }

  kept
}

fn shared_area(a: Outline, b: Outline) -> F64 {
  var shared = a.corners(), area = 0.0
  corners = b.corners()
  for i in 0..4 { shared = clip(shared, corners[i], corners[(i + 1) % 4]) }
  for i in 2..shared.size { area += leftness(shared[0], shared[i - 1], shared[i]) / 2.0 }
  area
}

test "overlap agrees with cutting one outline by the other" (first: Shape, second: Shape) {
  (a, b) = (first.outline(), second.outline())

  // A sliver that's within the tolerance is a micron deep, and under 20 mm long.
  expect if overlap(a, b) { shared_area(a, b) > 1e-7 } else { shared_area(a, b) < 0.02 }
}

test "an outline's bounds are those of its corners" (shape: Shape) {
  found = shape.outline().bounds()
  wanted = Bounds.around(shape.outline().corners().map(Bounds.at)) else panic("it has corners")
  expect found.left.is_near(wanted.left, 1e-9) and found.right.is_near(wanted.right, 1e-9)
  expect found.top.is_near(wanted.top, 1e-9) and found.bottom.is_near(wanted.bottom, 1e-9)
}

test "no corner is outside the span that the sweep looks in" (shape: Shape) {
  outline = shape.outline()
  for corner in outline.corners() {
    expect F64(outline.start) - 1e-6 <= corner.x * 1000.0 <= F64(outline.end) + 1e-6
  }
}
