import ./helpers { rows_of, standard_sizes }

// A grid of 6 by 4 parts that are `pitch` millimeters apart, written in `unit`.
fn grid(pitch: F64, unit: Unit, package: Str = "0603") -> Text {
  step = pitch / unit.millimeters
  List.filled_by(24, i => "R{i} {package} {F64(i % 6) * step} {F64(i / 6) * step} 0 top\n").join("")
}

fn weigh(text: Str, stated: Unit? = none) -> Weighing {
  weigh_units(rows_of(text), standard_sizes, stated)
}

fn verdict(text: Str, stated: Unit? = none) -> (Unit, Confidence) {
  weighing = weigh(text, stated: stated)
  (weighing.likeliest, weighing.confidence)
}

test "an ordinary board's units are recovered, whichever they are" {
  unit = each(Unit.all)
  expect verdict(grid(each(2.0, 3.0, 5.0, 12.0), unit)) == (unit, :clear)
}

test "a trial has the size, overlaps and coverage that its unit implies" {
  [millimeters, inches, mils] = weigh(grid(5.0, :millimeter)).trials else panic("there are three")
  expect millimeters.width.is_near(26.6, 1e-9) and millimeters.height.is_near(15.8, 1e-9)
  expect millimeters.coverage.is_near(7.309, 0.001)
  expect inches.width.is_near(636.6, 1e-9)
  expect [millimeters, inches, mils].map(trial => (trial.colliding, trial.points()))
    == [(0, 0), (0, 4), (24, 13)]
}

test "with no sizes known it can be a tie, which the file's own word settles" {
  text = grid(2.5, :millimeter, package: "Mystery")
  expect verdict(text) == (:millimeter, :tied)
  expect verdict(text, stated: :inch) == (:inch, :clear)
  expect verdict(grid(4.0, :millimeter, package: "Mystery")) == (:millimeter, :narrow)
}

test "the file's word doesn't outweigh a heap of parts" {
  expect verdict(grid(5.0, :inch), stated: :millimeter) == (:inch, :poor)
}

test "one part that's parked far away lowers the confidence, but keeps the answer" {
  expect verdict("{grid(5.0, :mil)}J1 0603 99999 99999 0 top") == (:mil, :tied)
}

test "an underside with X negated doesn't widen the board" {
  trial = weigh("R1 0603 100 0 0 top\nR2 0603 130 0 0 top\nC1 0603 -110 0 0 bottom").trials[0]
  expect trial.width.is_near(31.6, 1e-9)
}

test "one part or none is no evidence" {
  expect verdict(each("", "R1 0603 700 300 0 top")) == (:millimeter, :tied)
}

test "a small board's real collisions aren't explained away by larger units" {
  rows = ["0 0", "1 0", "30 20", "31 20", "0 20", "30 0"].map(at => "R 1206 {at} 0 top")
  expect verdict(rows.join("\n")) == (:millimeter, :poor)
}

// A trial of 100 parts, whose figures a test replaces.
fn hundred_parts() -> Trial { copy weigh("R 0603 0 0 0 top\n".repeat(100)).trials[0] }

test "a board is plausible from 10 to 400 mm long, as the page says" {
  (rating, low, high) = each(
    (Rating.implausible, 4.9, 650.1),
    (Rating.doubtful, 5.0, 650.0),
    (Rating.doubtful, 9.9, 400.1),
    (Rating.fine, 10.0, 400.0),
  )
  length = each(low, high)
  (width, height) = each((length, 1.0), (1.0, length))
  expect Trial { ..hundred_parts(), width, height }.size_rating() == rating
}

test "parts plausibly cover from 1% to 80% of a board, as the page says" {
  (rating, low, high) = each(
    (Rating.implausible, 0.19, 100.1),
    (Rating.doubtful, 0.2, 100.0),
    (Rating.doubtful, 0.99, 80.1),
    (Rating.fine, 1.0, 80.0),
  )
  expect Trial { ..hundred_parts(), coverage: each(low, high) }.coverage_rating() == rating
}

test "up to a fifth of the parts may plausibly overlap, as the page says" {
  (rating, fewest, most) = each(
    (Rating.fine, 0, 20),
    (Rating.doubtful, 21, 50),
    (Rating.implausible, 51, 85),
    (Rating.impossible, 86, 100),
  )
  expect Trial { ..hundred_parts(), colliding: each(fewest, most) }.overlap_rating() == rating
}

test "the area that's covered is that of the busier side" {
  (busier, other) = each(("top", "bottom"), ("bottom", "top"))
  text = "U1 LQFP-48 0 0 0 {busier}\nU2 LQFP-48 27 0 0 {busier}\nU3 LQFP-48 0 0 0 {other}"
  expect weigh(text).trials[0].coverage.is_near(50.0, 1e-9)
}

data Position { x: u8, y: u8, has_size: Bool }
type Positions = List<Position> where 1 <= it.size <= 12

// A row for each position, with `suffix` after its X and its Y.
fn rows_at(positions: [Position], suffix: Str) -> Text {
  positions
    .map(at => "R,{if at.has_size { "1206" } else { "USB" }},{at.x}{suffix},{at.y}{suffix},0,top\n")
    .join("")
}

test "a unit after every placed position is inferred, whatever else fits" (
  positions: Positions,
  unit: Unit,
  heading: Unit,
) {
  headings = "Ref,Package,X({heading.symbol}),Y({heading.symbol}),Rot,Side\n"
  for unplaced in ["", "#R,1206,1,2,0,top", "R,1206,1{unit.symbol},2,,top"] {
    text = headings + rows_at(positions, unit.symbol) + unplaced
    expect weigh(text, stated: unit).likeliest == unit
  }
}

test "if one placed number lacks its unit, the others' is just a mention" (
  positions: Positions,
  unit: Unit,
) {
  for odd in ["R,1206,1_,2,0,top", "R,USB,1_,2,0,bottom", "R,1206,1,2_,0,top"] {
    // Two copies outnumber the odd row, so that every row is placed.
    file = rows_at(positions + positions, "_") + odd
    expect verdict(file.replace("_", unit.symbol), stated: unit)
      == verdict(file.replace("_", ""), stated: unit)
  }
}

test "a unit isn't inferred from rows that aren't placed" {
  expect verdict("R1,0603,1in,2in,,top") == (:millimeter, :tied)
}
