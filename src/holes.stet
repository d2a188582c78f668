// Finds the times on a hub's grid at which a series has no sample.
import ./access { Viewer }
import ./failures { Failure }
import ./layers { is_in_piece }
import ./layout { Layout }
import ./resample { Interval }
import ./samples { Cover, Holes, Sample, Span, is_in_any, strictly_increase }
import ./state { SeriesId, State }
import ./stored { has_sample }
import ./version_reader

spec fn are_within(holes: [Span], first: Int, last: Int, period: Interval) -> Bool {
  every hole in holes {
    first <= hole.first and hole.last <= last and hole.first % period == 0
  }
}

// Returns the holes in the window, given the versions that reach into it, in order. Each hole
// begins on the grid and takes a sample to fill, so this gives up once it has more than `room`.
pub fn find(
  state: State,
  viewer: Viewer,
  series: SeriesId,
  covers: [Cover],
  window: Span,
  period: Interval,
  room: Size,
) -> Holes {
  claim if succeeds and stored.is_sound(state) {
    are_within(result, window.first, window.last, period)
  }

  // Filling the holes replaces no sample.
  claim every number: Int, sample: Sample {
    if succeeds
        and stored.is_sound(state)
        and version_reader.are_sources(covers, state.versions, series, number, window)
        and has_sample(state, series, number, sample) {
      not is_in_any(result, sample.time)
    }
  }

  claim succeeds or fails Failure { reason: :too_many_samples, .. }

  layout = Layout.of(covers, window)
  pieces = layout.pieces
  prove every number: Int, sample: Sample {
    if version_reader.are_sources(covers, state.versions, series, number, window)
        and window.has(sample.time)
        and has_sample(state, series, number, sample) {
      version_reader.is_in_pieces(state, series, pieces, sample)
    }
  } by {
    version_reader.sources_are_enough(covers, state, series, number, window)
    version_reader.pieces_have_its_samples(pieces, state, series, number, window, sample)
  }

  spec is_sound = stored.blocks_are_in_order(state.blocks)
  var holes = List<Span>(), next = Int(window.first)
  for at, piece in pieces {
    invariant if is_sound {
      window.first <= next <= window.last + 1
        and are_within(holes, window.first, next - 1, period)
        and every i in at..pieces.size { next <= pieces[i].span.first }
    }

    invariant if is_sound {
      every i in 0..at {
        every sample: Sample {
          if is_in_piece(state.blocks, series, pieces[i], sample) {
            sample.time < next and not is_in_any(holes, sample.time)
          }
        }
      }
    }

    found = layers.all_in_piece(state.blocks, viewer, series, piece)
    next = add_between(edit holes, next, found, period)
    if holes.size > room { fail Failure { reason: :too_many_samples } }
  }

  if on_grid(next, window.last, period) is some(hole) { holes.push(hole) }
  holes
}

// Adds the holes from `first` up to the last of these samples, and returns the time after that.
fn add_between(edit holes: List<Span>, first: Int, samples: [Sample], period: Interval) -> Int {
  claim result == if samples.last() is some(last) { last.time + 1 } else { first }
  spec is_in_order = strictly_increase(samples) and every sample in samples { first <= sample.time }
  claim if is_in_order {
    only_adds_holes(old holes, holes, first, result, samples, period)
  }

  var next = first
  for sample in samples {
    if on_grid(next, sample.time - 1, period) is some(hole) { holes.push(hole) }
    next = sample.time + 1
  }

  next
}

// Each new hole begins on the grid, is between `first` and `end`, and has none of the samples.
spec fn only_adds_holes(
  before: [Span],
  after: [Span],
  first: Int,
  end: Int,
  samples: [Sample],
  period: Interval,
) -> Bool {
  every at, hole in after {
    if at < before.size {
      hole == before[at]
    } else {
      first <= hole.first
        and hole.last < end
        and hole.first % period == 0
        and every sample in samples { not hole.has(sample.time) }
    }
  }
}

// Returns the times from `first` to `last`, beginning at the first that's on the grid, if any is.
pub fn on_grid(first: Int, last: Int, period: Interval) -> Span? {
  start = first.round_up(period)
  if start <= last { Span { first: start, last } } else { none }
}
