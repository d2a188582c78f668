// Finds the times on a hub's grid at which a series has no sample.
import ./access { Viewer }
import ./failures { Failure }
import ./history
import ./resample { Interval }
import ./samples { Holes, Span }
import ./state { SeriesId, State }

const samples_per_batch = 10_000

// Returns the holes that a version has in the window. Each begins on the grid, so it takes a sample
// to fill it, and this fails if there are more than `room`.
pub fn find(
  state: State,
  viewer: Viewer,
  series: SeriesId,
  number: Int,
  window: Span,
  period: Interval,
  room: Size,
) -> Holes {
  layout = history.layout_of(state, viewer, series, number)
  var holes = List<Span>(), next = Int(window.first), unread: Span? = window
  while unread is some(rest) {
    batch = history.first_batch(state, viewer, series, layout, rest, samples_per_batch)
    for sample in batch.samples {
      if on_grid(next, sample.time - 1, period) is some(hole) { holes.push(hole) }
      next = sample.time + 1
    }

    if holes.size > room { fail Failure { reason: :too_many_samples } }
    unread = batch.rest
  }

  if on_grid(next, window.last, period) is some(hole) { holes.push(hole) }
  holes
}

// Returns the times from `first` to `last`, beginning at the first that's on the grid, if any is.
pub fn on_grid(first: Int, last: Int, period: Interval) -> Span? {
  start = first.round_up(period)
  if start <= last { Span { first: start, last } } else { none }
}
