// The sizes at which a board counts as large are tested on the page, in stage.tests.

fn drawn_after(scales: [F64]) -> F64 {
  var zoom = LaggingZoom()
  for scale in scales { zoom.step_to(scale) }
  zoom.drawn
}

test "a step that doubles or halves the zoom is followed at once, and a smaller one isn't" {
  expect [2.0, 0.5].all(scale => drawn_after([scale]) == scale)
  expect [1.99, 0.51].all(scale => drawn_after([scale]) == 1.0)
}

test "small steps of the zoom are followed once they've changed it threefold" {
  expect drawn_after([1.5, 2.25, 2.99]) == 1.0 and drawn_after([1.5, 2.25, 3.0]) == 3.0
  expect drawn_after([0.6, 0.34]) == 1.0 and drawn_after([0.6, 0.33]) == 0.33
}
