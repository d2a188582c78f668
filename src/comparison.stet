// Finds where two versions of a series differ.
import error
import json { Json }
import ./access { Viewer }
import ./layout { Layout, ends_per_stretch, stretches_of }
import ./samples { Sample, Span }
import ./state { SeriesId, State }
import ./version_reader

// A value is none if that version has no sample at this time.
pub data Difference { time_us: Int, before: F64?, after: F64? }
pub Difference is Json { writes_null = true }

// `next_from_us` is where the following page begins, and is none on the last.
pub data Comparison { differences: List<Difference>, next_from_us: Int? }
pub Comparison is Json

// A page ends at `differences` of them, once it has read `samples` of either version, or after the
// stretch in which it has looked in `pieces`. So it can be empty and still not be the last.
pub data PageLimits {
  differences: Int,
  samples: Int = 100_000,
  pieces: Int = 200_000,
  stretch: Size = ends_per_stretch,
}

pub fn compare(
  state: State,
  viewer: Viewer,
  series: SeriesId,
  before: Int,
  after: Int,
  window: Span,
  limits: PageLimits,
) -> Comparison {
  (earlier, later) = (min(before, after), max(before, after))
  if not state.versions.has((series, earlier)) { fail error.not_found() }
  covers = version_reader.covers_of(state, viewer, series, later)

  var was = List<Sample>(), now = List<Sample>(), pieces = 0, unread_from: Int? = none
  for stretch in stretches_of(covers, window, limits.stretch) {
    if not covers[earlier..].any(cover => cover.reaches(stretch)) { continue }
    if max(was.size, now.size) > limits.samples or pieces >= limits.pieces {
      unread_from = stretch.first
      break
    }

    // Everywhere else, both versions have the very same stored samples.
    replaced = Layout.of(covers, stretch).pieces.filter(piece => piece.newest() > earlier)
    earlier_layout = Layout.of(covers[..earlier], stretch)
    underneath = replaced.flat_map(piece => earlier_layout.within(piece.span))

    room = limits.samples + 1
    was.append(version_reader.first_samples(state, viewer, series, underneath, room - was.size))
    now.append(version_reader.first_samples(state, viewer, series, replaced, room - now.size))
    pieces += underneath.size + replaced.size
  }

  page = if before <= after { page_of(was, now, limits) } else { page_of(now, was, limits) }
  Comparison { ..page, next_from_us: page.next_from_us else unread_from }
}

// Each list is either complete, or has one sample more than the page may read.
fn page_of(before: [Sample], after: [Sample], limits: PageLimits) -> Comparison {
  var differences = List<Difference>(), i = 0, j = 0
  while i < before.size or j < after.size {
    is_in_before = i < before.size and (j == after.size or before[i].time <= after[j].time)
    is_in_after = j < after.size and (i == before.size or after[j].time <= before[i].time)
    time_us = if is_in_before { before[i].time } else { after[j].time }
    if differences.size == limits.differences or max(i, j) == limits.samples {
      return Comparison { differences, next_from_us: time_us }
    }

    var found = Difference { time_us, before: none, after: none }
    if is_in_before {
      found.before = before[i].value
      i += 1
    }

    if is_in_after {
      found.after = after[j].value
      j += 1
    }

    if found.before != found.after { differences.push(found) }
  }

  Comparison { differences, next_from_us: none }
}
