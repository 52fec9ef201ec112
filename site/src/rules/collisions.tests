import ./cells { Side }
import ./helpers { board_of }

fn names(found: Collisions) -> List<Text> {
  found.pairs.map(pair => "{pair.first.part.name} {pair.second.part.name}")
}

test "parts in the same place collide only on the same side" {
  board = board_of("U1 LQFP-48 5 5 0 top\nC1 0603 5 5 0 bottom\nC2 0603 5 5 90 bottom")
  found = find_collisions(board.outlined, 10)
  expect names(found) == ["C1 C2"] and found.lines == Set.of([2, 3])
}

test "a long part reaches past the small ones beside it" {
  board = board_of("C1 0402 7.9 0 0 top\nC2 0402 -5 20 0 top\nU1 LQFP-100_14x14mm_P0.5mm 0 0 0 top")
  expect names(find_collisions(board.outlined, 10)) == ["U1 C1"]
}

test "the list of pairs is cut short only when there are more" {
  heap = board_of("R 0603 1 1 0 top\n".repeat(4)).outlined
  expect not find_collisions(heap, 6).is_cut_short
  expect find_collisions(heap, 5).is_cut_short
  expect find_collisions(heap, 0).lines.size == 4
}

test "squares collide when they're under a side apart each way" (squares: List<(u8, u8, Side)>) {
  rows = squares.map(((x, y, side)) => "U LQFP-48 {x % 40} {y % 40} 90 {side.name}")
  var expected = 0
  for i, (x, y, side) in squares {
    for (other_x, other_y, other_side) in squares[..i] {
      apart = max((Int(x % 40) - other_x % 40).abs(), (Int(y % 40) - other_y % 40).abs())
      if side == other_side and apart < 9 { expected += 1 }
    }
  }

  expect find_collisions(board_of(rows.join("\n")).outlined, 1_000_000).pairs.size == expected
}
