// Finds where two versions of a series differ.
import json { Json }
import ./access { Viewer }
import ./history
import ./samples { Sample, Span, Time }
import ./state { SeriesId, State }

// A value is none if that version has no sample at this time.
pub data Difference { time_us: Int, before: F64?, after: F64? }
pub Difference is Json { writes_null = true }

// `next_from_us` is where the following page begins, and is none on the last.
pub data Comparison { differences: List<Difference>, next_from_us: Int? }
pub Comparison is Json

// A page ends at `differences` of them, or once it has read `samples` of either version. So it can
// be empty and still not be the last.
pub data PageLimits { differences: Int, samples: Int = 100_000 }

pub fn compare(
  state: State,
  viewer: Viewer,
  series: SeriesId,
  before: Int,
  after: Int,
  window: Span,
  limits: PageLimits,
) -> Comparison {
  (earlier, later) = (min(before, after), max(before, after))
  earlier_layout = history.layout_of(state, viewer, series, earlier, window)
  later_layout = history.layout_of(state, viewer, series, later, window)

  // Everywhere else, both versions have the very same stored samples.
  replaced = later_layout.pieces.filter(piece => piece.newest() > earlier)
  underneath = replaced.flat_map(piece => earlier_layout.within(piece.span))

  earlier_samples = history.first_samples(state, viewer, series, underneath, limits.samples + 1)
  later_samples = history.first_samples(state, viewer, series, replaced, limits.samples + 1)
  if before <= after {
    page_of(earlier_samples, later_samples, limits)
  } else {
    page_of(later_samples, earlier_samples, limits)
  }
}

// Each list is either complete, or has one sample more than the page may read.
fn page_of(before: [Sample], after: [Sample], limits: PageLimits) -> Comparison {
  var differences = List<Difference>(), i = 0, j = 0
  while i < before.size or j < after.size {
    is_in_before = i < before.size and (j == after.size or before[i].time <= after[j].time)
    is_in_after = j < after.size and (i == before.size or after[j].time <= before[i].time)
    time_us = if is_in_before { before[i].time } else { after[j].time }
    if differences.size == limits.differences or max(i, j) == limits.samples {
      return Comparison { differences, next_from_us: time_us }
    }

    var found = Difference { time_us, before: none, after: none }
    if is_in_before {
      found.before = before[i].value
      i += 1
    }

    if is_in_after {
      found.after = after[j].value
      j += 1
    }

    if found.before != found.after { differences.push(found) }
  }

  Comparison { differences, next_from_us: none }
}
