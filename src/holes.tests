import ./blocks
import ./one_series { add_samples, lab_viewer, samples_at, series }

// Returns the holes from 5 to `last`, in a version that has samples at these times.
fn holes_among(times: [Int], last: Int, room: Size) -> List<(Int, Int)> {
  span = Span { first: 0, last: 1_000_000 }
  var state = State()
  add_samples(edit state, span, samples_at(times, 1.0))
  (covers, window) = ([Cover { version: 1, span }], Span { first: 5, last })
  find(state, lab_viewer(), series, covers, window, 10, room).map(hole => (hole.first, hole.last))
}

test "a hole is a run of the grid's times that have no sample" {
  expect holes_among([], 9, 9) == []
  expect holes_among([], 10, 9) == [(10, 10)]
  expect holes_among([0, 10, 20], 29, 9) == []
  expect holes_among([30, 40, 60, 90], 75, 9) == [(10, 29), (50, 59), (70, 75)]
}

test "a hole is found wherever it falls in a block" {
  missing = (blocks.samples_per_block + each(0..=2)) * 10
  times = List.filled_by(2 * blocks.samples_per_block, i => i * 10).filter(time => time != missing)
  expect holes_among(times, times[times.size - 1], 1) == [(missing, missing + 9)]
}

test "the search ends once there are more holes than could be filled" {
  expect holes_among([20, 40], 40, 2).size == 2
  expect holes_among([20, 40], 40, 1) fails Failure { reason: :too_many_samples, .. }
}
