import ./helpers { board_of, rows_of, standard_sizes }

const two_sides = "R1 0603 10 20 0 top\nR2 0603 50 40 30 top\nC1 0603 15 22 30 bottom"

test "each row is outlined, left without a size, or not placed" {
  board = board_of("R1 0603 1 2 0 top\nJ1 USB 5 2 0 top\nR2 0603 ? 2 0 top")
  expect board.outlined.map(outlined => outlined.part.name) == ["R1"]
  expect board.unsized.map(spot => spot.part.name) == ["J1"]
  expect board.unplaced.map(unplaced => unplaced.name) == ["R2"]
}

test "units scale the positions, and not the packages" {
  (unit, x) = each((Unit.millimeter, 10.0), (Unit.inch, 254.0), (Unit.mil, 0.254))
  outline = lay_out(rows_of(two_sides), standard_sizes, Reading { unit }).outlined[0].outline
  expect outline.center.x.is_near(x, 1e-9) and outline.center.y.is_near(2.0 * x, 1e-9)
  expect (outline.width, outline.height) == (1.6, 0.8)
}

test "a flip moves only the underside" {
  (flip, x, y) = each(
    (Flip.as_written, 15.0, 22.0),
    (Flip.negate_x, -15.0, 22.0),
    (Flip.negate_y, 15.0, -22.0),
    (Flip.left_right, 45.0, 22.0),
    (Flip.top_bottom, 15.0, 38.0),
  )
  board = lay_out(rows_of(two_sides), standard_sizes, Reading { unit: :millimeter, flip })
  expect board.spots().map(spot => (spot.center.x, spot.center.y))
    == [(10.0, 20.0), (50.0, 40.0), (x, y)]
}

test "angles from below turn only the underside the other way" {
  reading = Reading { unit: :millimeter, are_angles_from_below: true }
  board = lay_out(rows_of(two_sides), standard_sizes, reading)
  expect board.outlined[1].outline == Outline(Point { x: 50.0, y: 40.0 }, 1.6, 0.8, 30.0)
  expect board.outlined[2].outline == Outline(Point { x: 15.0, y: 22.0 }, 1.6, 0.8, 330.0)
}

test "a part with no size adds only its center to the bounds" {
  expect board_of("U1 LQFP-48 0 0 0 top\nJ1 USB 20 1 0 bottom").bounds()
    == Bounds { left: -4.5, bottom: -4.5, right: 20.0, top: 4.5 }
}
