// Finds the times on a hub's grid at which a series has no sample.
import ./access { Viewer }
import ./blocks
import ./failures { Failure }
import ./history
import ./layout { Layout, Piece }
import ./resample { Interval }
import ./samples { Cover, Holes, Span, max_time }
import ./state { SeriesId, State }

// Returns the holes in the window, given the versions that reach into it, in order. Each hole
// begins on the grid and takes a sample to fill, so this gives up once it has more than `room`.
pub fn find(
  state: State,
  viewer: Viewer,
  series: SeriesId,
  numbers: [Int],
  window: Span,
  period: Interval,
  room: Size,
) -> Holes {
  var holes = List<Span>(), next = Int(window.first)
  for piece in pieces_in(state, viewer, series, numbers, window) {
    for sample in blocks.first_in_piece(state.blocks, viewer, series, piece, max_time + 1) {
      if on_grid(next, sample.time - 1, period) is some(hole) { holes.push(hole) }
      next = sample.time + 1
    }

    if holes.size > room { fail Failure { reason: :too_many_samples } }
  }

  if on_grid(next, window.last, period) is some(hole) { holes.push(hole) }
  holes
}

// Lays out the window from just these versions.
fn pieces_in(
  state: State,
  viewer: Viewer,
  series: SeriesId,
  numbers: [Int],
  window: Span,
) -> List<Piece> {
  covers = numbers.map(number => {
    version = history.version_of(state, viewer, series, number)
    Cover { span: version.span, holes: version.holes }
  })

  Layout.of(covers)
    .within(window)
    .map(piece => Piece { ..piece, version: numbers[piece.version - 1] })
}

// Returns the times from `first` to `last`, beginning at the first that's on the grid, if any is.
pub fn on_grid(first: Int, last: Int, period: Interval) -> Span? {
  start = first.round_up(period)
  if start <= last { Span { first: start, last } } else { none }
}
