import ./helpers { board_of, rows_of, standard_sizes }

// The middle of these is at (50, 30).
const top = "R1 0603 10 10 0 top\nR2 0603 90 50 0 top\nU1 LQFP-48 25 20 0 top\n"

// Puts three parts in a row on the underside, around (x, y).
fn check(x: Int, y: Int, prefix: Str = "C", flip: Flip = :as_written) -> Mirroring {
  underside = [-2, 0, 2].map(offset => "{prefix}{offset + 3} 0402 {x + offset} {y} 0 bottom")
  check_mirroring(rows_of(top + underside.join("\n")), standard_sizes, Reading {
    unit: :millimeter,
    flip,
  })
}

test "each kind of mirroring is told apart, whichever flip is being drawn" {
  (x, y, verdict) = each(
    (25, 20, Verdict.aligned),
    (-25, 20, Verdict.mirrored(:negate_x)),
    (25, -20, Verdict.mirrored(:negate_y)),
    (75, 20, Verdict.mirrored(:left_right)),
    (25, 40, Verdict.mirrored(:top_bottom)),
    (225, 20, Verdict.displaced),
    (50, 30, Verdict.undecided),
  )
  expect check(x, y, flip: each(Flip.all)).verdict == verdict
}

test "each flip has its counts" {
  expect check(75, 20).fits.map(fit => (fit.inside, fit.under_chips))
    == [(3, 0), (0, 0), (0, 0), (3, 3), (3, 0)]
}

test "without capacitors, only a flip that leaves the board can be seen" {
  expect check(75, 20, prefix: "CN").verdict == :undecided
  expect check(-25, 20, prefix: "CN").verdict == :mirrored(:negate_x)
}

test "a board with parts on one side has nothing to compare" {
  rows = rows_of(each("", top, "C1 0402 -5 5 0 bottom"))
  expect check_mirroring(rows, standard_sizes, Reading { unit: :millimeter }).verdict == :one_sided
}

test "a board with nearly all of its parts underneath is judged by the size of that side" {
  (sign, verdict) = each(("", Verdict.undecided), ("-", Verdict.mirrored(:negate_x)))
  rows = rows_of("D1 0603 40 30 0 top\nR1 0603 {sign}10 10 0 bottom\nR2 0603 {sign}90 50 0 bottom")
  expect check_mirroring(rows, standard_sizes, Reading { unit: :millimeter }).verdict == verdict
}

// Each pair has the parts inside, out of 100, and the capacitors under chips.
fn beats(first: (Int, Int), second: (Int, Int)) -> Bool {
  fits = [first, second].map(((inside, under_chips)) => Fit {
    flip: :as_written,
    board: board_of(""),
    inside,
    under_chips,
  })

  fits[0].clearly_beats(fits[1], 100)
}

test "a flip has to bring nine tenths of the parts inside, and a quarter more than before" {
  expect beats((90, 0), (65, 0)) and not beats((90, 0), (66, 0))
  expect not beats((89, 50), (0, 0))
}

test "a flip wins if it puts twice as many capacitors under chips, and three more" {
  expect beats((100, 3), (100, 0)) and not beats((100, 2), (100, 0))
  expect beats((100, 10), (100, 5)) and not beats((100, 9), (100, 5))
}

test "a capacitor is under a chip if it's within 2 mm of one on the top side" {
  (chip_side, x, count) = each(("top", 6.4, 1), ("top", 6.6, 0), ("bottom", 6.4, 0))
  board = board_of("R1 0603 0 0 0 top\nU1 LQFP-48 0 0 0 {chip_side}\nC1 0402 {x} 0 0 bottom")
  expect Fit(board, :as_written).under_chips == count
}

test "the top's area has a margin of a tenth of its length" {
  (x, count) = each((109, 1), (111, 0))
  board = board_of("J1 USB 0 0 0 top\nJ2 USB 100 50 0 top\nJ3 USB {x} 0 0 bottom")
  expect Fit(board, :as_written).inside == count
}
