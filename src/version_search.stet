// Finds the versions of a series that are near a time, which is all that a seam needs. Reading them
// all for each dump would make resending a long history take quadratic time.
//
// The index `VersionIndexes.end` orders versions by where they end, but a long one can reach a time
// from far away. So it first groups them by scale, which limits how far back they reach, and each
// search here looks at a short range in every scale.
import ./access { Viewer }
import ./samples { Cover, Sample, Span, Time }
import ./state { SeriesId, State, Version, scales }
import ./stored { cover_of, end_of }

pub data Numbered { number: Int, version: Version }

// Whether it has the span, the seam and the last reading that are stored under its number.
pub spec fn Numbered.is_stored(self, state: State, series: SeriesId) -> Bool {
  Version { span, seam, last_value, .. } = @version
  last_reading = last_value.map(value => Sample { time: span.last, value })
  end_of(state.versions, series, @number) == last_reading
    and if @number > 0 {
      cover_of(state.versions, series, @number) == Cover { version: @number, span, seam }
    }
}

// Returns the version whose last reading is the closest before this time, or of a tie, the latest.
pub fn closest_before(state: State, viewer: Viewer, series: SeriesId, time: Time) -> Numbered? {
  claim if result is some(closest) { closest.is_stored(state, series) }

  candidates = scales.filter_map(scale => closest_of_scale(state, series, scale, time))
  candidates
    .map(number => look_up(state, viewer, series, number))
    .max_by(candidate => (candidate.version.span.last, candidate.number))
}

fn closest_of_scale(state: State, series: SeriesId, scale: Int, time: Time) -> Int? {
  rows = state.versions.all_by(it => it.end).under((series, scale)).before((series, scale, time))
  (_, number) = try rows.reversed().limit(1).keys().first()
  number
}

// Whether a later version's span shares any time with this one's.
pub fn is_overlapped(state: State, viewer: Viewer, series: SeriesId, earlier: Numbered) -> Bool {
  // When dumps are sent in order, it's the latest version, and so there's no need to search.
  if not state.versions.has((series, earlier.number + 1)) { return false }

  numbers_near(state, series, earlier.version.span).any(number => {
    number > earlier.number
      and look_up(state, viewer, series, number).version.span.overlaps(earlier.version.span)
  })
}

// Returns the covers of the versions that may reach this time, in order.
pub fn covers_near(state: State, viewer: Viewer, series: SeriesId, time: Time) -> List<Cover> {
  numbers = numbers_near(state, series, Span { first: time, last: time })
  numbers.map(number => look_up(state, viewer, series, number).version.cover(number))
}

// Returns the numbers of the versions that may reach into this span, in order. Each ends in it, or
// after it by no more than its scale.
fn numbers_near(state: State, series: SeriesId, span: Span) -> List<Int> {
  numbers = scales.flat_map(scale => {
    rows = state.versions.all_by(it => it.end).from((series, scale, span.first))
    rows.through((series, scale, span.last + scale)).keys().map(((_, number)) => number)
  })

  numbers.sorted()
}

// Returns a version that's known to exist.
fn look_up(state: State, viewer: Viewer, series: SeriesId, number: Int) -> Numbered {
  claim result.number == number and result.is_stored(state, series)

  row = state.versions.get((series, number)) else panic("a version is never removed")
  Numbered { number, version: viewer.open(row) }
}
