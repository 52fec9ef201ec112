// Weighs the units against each other. Packages keep their size whatever the units are, so units
// that are too small heap the parts up, and units that are too large scatter them over a huge
// board.
import ./board { Board, Flip, Reading, lay_out }
import ./cells { Side }
import ./collisions { find_collisions }
import ./packages { SizeTable }
import ./rows { Row }
import ./units { Unit }

// A heap of parts can't be built at all, so it outweighs an odd size and an odd coverage together.
pub table Rating | label: Str    | points: Int {
  unknown        | "no evidence" | 0
  fine           | "plausible"   | 0
  doubtful       | "doubtful"    | 1
  implausible    | "implausible" | 3
  impossible     | "impossible"  | 7
}

// The board that one unit implies. `width` and `height` are the most that either side spans, so
// that a mirrored underside doesn't double them. `coverage` is a percentage of that area.
// `stated` is the unit that the file gives, if any.
pub data Trial {
  key unit: Unit,
  board: Board,
  width: F64,
  height: F64,
  colliding: Int,
  coverage: F64,
  stated: Unit?,
}

// A unit is `written` if every placed row has it after both its X and its Y.
pub type Confidence = written | clear | narrow | tied | poor

pub data Weighing { trials: List<Trial>, likeliest: Unit, confidence: Confidence }

pub fn weigh_units(
  rows: [Row],
  sizes: SizeTable,
  stated: Unit?,
  flip: Flip = :as_written,
  are_angles_from_below: Bool = false,
) -> Weighing {
  // A written unit is the inferred one, whatever the points are, and no other is called written.
  claim every unit: Unit {
    is_written_throughout(unit, rows)
      == (result.confidence == :written and result.likeliest == unit)
  }

  trials = Unit.all.map(
    unit => Trial(lay_out(rows, sizes, Reading { unit, flip, are_angles_from_below }), unit, stated)
  )
  if written_unit(rows) is some(unit) {
    return Weighing { trials, likeliest: unit, confidence: :written }
  }

  points = trials.map(trial => trial.points()).sorted()
  Weighing {
    likeliest: likeliest(trials),
    confidence: confidence(points[0], points[1] - points[0]),
    trials,
  }
}

spec fn is_written_throughout(unit: Unit, rows: [Row]) -> Bool {
  (any row in rows { row.content is :part(_) })
    and (every row in rows {
      if row.content is :part(part) { part.written_unit == unit }
    })
}

fn written_unit(rows: [Row]) -> Unit? {
  claim every unit: Unit { (result == unit) == is_written_throughout(unit, rows) }

  var shared: Unit? = none
  for done, row in rows {
    invariant (shared is none) == not rows[..done].any(other => other.content is :part(_))

    :part(part) = row.content else continue
    unit = try part.written_unit
    if (shared else unit) != unit { return none }
    shared = unit
  }

  shared
}

// The units with fewer points against them than the inferred one, best first.
pub fn Weighing.better_fits(self) -> List<Unit> {
  inferred = @trials[Int(@likeliest)].points()
  @trials
    .filter(trial => trial.points() < inferred)
    .sorted_by(trial => trial.points())
    .map(trial => trial.unit)
}

// A tie goes to the smaller board, since spreading parts out always hides their overlaps.
fn likeliest(trials: [Trial]) -> Unit {
  best: read Trial? = trials.min_by(
    trial => (trial.points(), max(trial.width, trial.height).round().to_int_clamped())
  )
  (best else panic("there's a trial for each unit")).unit
}

table confidence(best_points: Int, lead: Int) -> Confidence {
  _     | 0     => :tied
  0..=2 | 1..=2 => :narrow
  0..=2 | _     => :clear
  _     | _     => :poor
}

fn Trial.new(take board: Board, unit: Unit, stated: Unit?) -> Trial {
  var width = 0.0, height = 0.0, covered = 0.0
  for side in Side.all {
    bounds = board.bounds_of(side) else continue
    width = max(width, bounds.width())
    height = max(height, bounds.height())
    covered = max(covered, area_of_parts(board, side))
  }

  coverage = if covered > 0.0 { 100.0 * covered / (width * height) } else { 0.0 }
  colliding = find_collisions(board.outlined, 0).lines.size
  Trial { unit, board, width, height, colliding, coverage, stated }
}

fn area_of_parts(board: Board, side: Side) -> F64 {
  board.outlined.sum(outlined => if outlined.part.side == side {
    outlined.outline.width * outlined.outline.height
  } else {
    0.0
  })
}

// The points against this unit.
pub fn Trial.points(self) -> Int {
  [@overlap_rating(), @size_rating(), @coverage_rating(), @stated_rating()].sum(
    rating => rating.points
  )
}

// Real mistakes can involve most of a small board, so only a heap of nearly every part is
// impossible.
pub fn Trial.overlap_rating(self) -> Rating {
  if @board.outlined.size < 2 { return :unknown }
  match (100 * @colliding).ceil_div(@board.outlined.size) {
    0..=20 => :fine
    21..=50 => :doubtful
    51..=85 => :implausible
    else => :impossible
  }
}

pub fn Trial.size_rating(self) -> Rating {
  if @board.placed_count() < 2 { return :unknown }
  longest = max(@width, @height)
  if 10.0 <= longest <= 400.0 { return :fine }
  if 5.0 <= longest <= 650.0 { :doubtful } else { :implausible }
}

pub fn Trial.coverage_rating(self) -> Rating {
  // If most parts have no size, any board looks empty.
  if @board.outlined.size < max(2, @board.unsized.size) { return :unknown }
  if 1.0 <= @coverage <= 80.0 { return :fine }
  if 0.2 <= @coverage <= 100.0 { :doubtful } else { :implausible }
}

pub fn Trial.stated_rating(self) -> Rating {
  stated = @stated else return :unknown
  if stated == @unit { :fine } else { :implausible }
}
