import ./helpers { rows_of, standard_sizes }

// The middle of these is at (50, 30).
const top = "R1 0603 10 10 0 top\nR2 0603 90 50 0 top\nU1 LQFP-48 25 20 0 top\n"

// Puts three parts in a row on the underside, around (x, y).
fn check(x: Int, y: Int, prefix: Str = "C", flip: Flip = :as_written) -> Mirroring {
  underside = [-2, 0, 2].map(offset => "{prefix}{offset + 3} 0402 {x + offset} {y} 0 bottom")
  check_mirroring(rows_of(top + underside.join("\n")), standard_sizes, Reading {
    unit: :millimeter,
    flip,
  })
}

test "each kind of mirroring is told apart, whichever flip is being drawn" {
  (x, y, verdict) = each(
    (25, 20, Verdict.aligned),
    (-25, 20, Verdict.mirrored(:negate_x)),
    (25, -20, Verdict.mirrored(:negate_y)),
    (75, 20, Verdict.mirrored(:left_right)),
    (25, 40, Verdict.mirrored(:top_bottom)),
    (225, 20, Verdict.displaced),
    (50, 30, Verdict.undecided),
  )
  expect check(x, y, flip: each(Flip.all)).verdict == verdict
}

test "each flip has its counts" {
  expect check(75, 20).fits.map(fit => (fit.inside, fit.under_chips))
    == [(3, 0), (0, 0), (0, 0), (3, 3), (3, 0)]
}

test "without capacitors, only a flip that leaves the board can be seen" {
  expect check(75, 20, prefix: "CN").verdict == :undecided
  expect check(-25, 20, prefix: "CN").verdict == :mirrored(:negate_x)
}

test "a board with parts on one side has nothing to compare" {
  rows = rows_of(each("", top, "C1 0402 -5 5 0 bottom"))
  expect check_mirroring(rows, standard_sizes, Reading { unit: :millimeter }).verdict == :one_sided
}

test "a board with nearly all of its parts underneath is judged by the size of that side" {
  (sign, verdict) = each(("", Verdict.undecided), ("-", Verdict.mirrored(:negate_x)))
  rows = rows_of("D1 0603 40 30 0 top\nR1 0603 {sign}10 10 0 bottom\nR2 0603 {sign}90 50 0 bottom")
  expect check_mirroring(rows, standard_sizes, Reading { unit: :millimeter }).verdict == verdict
}
