// Finds the parts whose rotated outlines collide.
import ./board { Outlined, Reading, lay_out }
import ./geometry { overlap, overlap_depth }
import ./packages { SizeTable }
import ./rows { Row }

// No code can make a collision of parts that are on opposite sides.
pub type Collision { pub readonly first: Outlined, pub readonly second: Outlined }
  claim @first.part.side == @second.part.side

// `lines` has the line of every part that collides. In the wrong units a board is one heap, with
// millions of pairs, so `pairs` may be cut short.
pub data Collisions { lines: Set<Int>, pairs: List<Collision>, is_cut_short: Bool }

// The lines of the parts that would start to collide, and of those that would stop.
pub data Difference { starting: Set<Int>, stopping: Set<Int> }

// What a sweep finds. `is_hit` has an item for each part.
data Sweep { is_hit: List<Bool>, pairs: List<Collision>, is_cut_short: Bool }

fn collide(a: Outlined, b: Outlined) -> Bool {
  // The claims below call this too, so they wouldn't notice if it let some kind of part off.
  claim if result { a.part.side == b.part.side and overlap(a.outline, b.outline) }
  claim if a.part.side == b.part.side and overlap(a.outline, b.outline) {
    result == (a.part.line != b.part.line)
  }

  a.part.line != b.part.line and a.part.side == b.part.side and overlap(a.outline, b.outline)
}

pub fn Collision.depth(self) -> F64 { overlap_depth(@first.outline, @second.outline) }

pub fn Collision.lines(self) -> List<Int> { [@first.part.line, @second.part.line] }

pub fn Collisions.deepest_first(self) -> List<Collision> {
  @pairs.sorted_by(pair => (-1000.0 * pair.depth()).round().to_int_clamped())
}

spec fn is_listed(pairs: [Collision], a: Outlined, b: Outlined) -> Bool {
  pairs.any(pair => pair.first.part.line == a.part.line and pair.second.part.line == b.part.line)
}

pub fn find_collisions(parts: [Outlined], most_pairs: Size) -> Collisions {
  // A part is only ever blamed because of another on its own side.
  claim every line in result.lines {
    any a in parts {
      a.part.line == line and any b in parts { b.part.side == a.part.side and collide(a, b) }
    }
  }

  claim every pair in result.pairs { collide(pair.first, pair.second) }

  // No collision is missed.
  claim every a in parts {
    every b in parts {
      if collide(a, b) { result.lines.has(a.part.line) }
    }
  }

  claim result.is_cut_short or every a in parts {
    every b in parts {
      if collide(a, b) {
        is_listed(result.pairs, a, b) or is_listed(result.pairs, b, a)
      }
    }
  }

  claim if result.is_cut_short { result.pairs.size == most_pairs }

  sorted = parts.sorted_by(outlined => outlined.outline.start)
  Sweep { is_hit, pairs, is_cut_short } = sweep(sorted, most_pairs)
  var lines = Set<Int>()
  for i, outlined in sorted {
    invariant every done in 0..i {
      if is_hit[done] { lines.has(sorted[done].part.line) }
    }

    if is_hit[i] { lines.add(outlined.part.line) }
  }

  prove every i in 0..sorted.size {
    every j in 0..sorted.size {
      if collide(sorted[i], sorted[j]) { lines.has(sorted[i].part.line) }
    }
  }

  Collisions { lines, pairs, is_cut_short }
}

// What would change if the underside's rotations were seen from the other side, in the same unit
// and flip. `colliding` has the lines that collide now. Returns none if they'd be the same.
pub fn if_angles_switched(
  rows: [Row],
  sizes: SizeTable,
  reading: Reading,
  colliding: Set<Int>,
) -> Difference? {
  spec other = Reading {
    unit: reading.unit,
    flip: reading.flip,
    are_angles_from_below: not reading.are_angles_from_below,
  }

  // Each part whose collision depends on the switch is counted, and no other is.
  claim if lay_out(rows, sizes, other) returns board
      and find_collisions(board.outlined, 0) returns found {
    every line: Int {
      (is_colliding, would_collide) = (colliding.has(line), found.lines.has(line))
      if result is some(difference) {
        difference.starting.has(line) == (would_collide and not is_colliding)
          and difference.stopping.has(line) == (is_colliding and not would_collide)
      } else {
        would_collide == is_colliding
      }
    }
  }

  claim if result is some(difference) { difference.starting.size + difference.stopping.size > 0 }

  switched = Reading { ..reading, are_angles_from_below: not reading.are_angles_from_below }
  lines = find_collisions(lay_out(rows, sizes, switched).outlined, 0).lines
  (starting, stopping) = (lines.difference(colliding), colliding.difference(lines))
  if starting.is_empty() and stopping.is_empty() { return none }
  Difference { starting, stopping }
}

// Goes from left to right, and compares each part with those that start before it ends.
fn sweep(parts: [Outlined], most_pairs: Size) -> Sweep {
  proved require every j in 0..parts.size {
    every i in 0..j { parts[i].outline.start <= parts[j].outline.start }
  }

  claim result.is_sound(parts, most_pairs)
  claim every i in 0..parts.size {
    every j in i + 1..parts.size { result.covers(parts, i, j) }
  }

  var found = Sweep { is_hit: List.filled(parts.size, false), pairs: [], is_cut_short: false }
  for i, first in parts {
    for j in i + 1..parts.size {
      second = parts[j]
      if second.outline.start > first.outline.end { break }
      is_nothing_new = found.is_cut_short and found.is_hit[i] and found.is_hit[j]
      if is_nothing_new or not collide(first, second) { continue }

      found.is_hit[i] = true
      found.is_hit[j] = true
      if found.pairs.size < most_pairs {
        found.pairs.push(Collision { first, second })
      } else {
        found.is_cut_short = true
      }
    }
  }

  found
}

// All that the sweep has found is true.
spec fn Sweep.is_sound(self, parts: [Outlined], most_pairs: Size) -> Bool {
  @is_hit.size == parts.size
    and (every i in 0..parts.size {
      if @is_hit[i] {
        any other in parts { collide(parts[i], other) }
      }
    })
    and (every pair in @pairs { collide(pair.first, pair.second) })
    and @pairs.size <= most_pairs
    and (not @is_cut_short or @pairs.size == most_pairs)
}

// If these two parts collide, the sweep has found that.
spec fn Sweep.covers(self, parts: [Outlined], i: Int, j: Int) -> Bool {
  not collide(parts[i], parts[j])
    or (@is_hit[i] and @is_hit[j] and (@is_cut_short or is_listed(@pairs, parts[i], parts[j])))
}
