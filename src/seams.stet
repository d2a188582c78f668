// Fills the seam between a sensor's first reading in a dump and its last in an earlier one.
import ./access { Viewer }
import ./alignment { Alignment, Track, max_samples }
import ./failures { Failure }
import ./history
import ./holes
import ./resample { Grid, Interval }
import ./samples { Holes, Sample, Span, Time }
import ./state { SeriesId, State, scales }

// Returns the dump with its seams' samples, for the next version of each of its series.
pub fn fill(
  state: State,
  viewer: Viewer,
  hub: Str,
  dump: Alignment,
  grid: Grid,
  max_seam: Interval,
) -> Alignment {
  var tracks = List<Track>(), room = max_samples - dump.tracks.sum(track => track.samples.size)
  for track in dump.tracks {
    series = SeriesId { lab: viewer.lab(), hub, sensor: track.sensor }
    filled = fill_one(state, viewer, series, track, grid, max_seam, room)
    room -= filled.samples.size - track.samples.size
    tracks.push(filled)
  }

  Alignment { clock: dump.clock, tracks }
}

fn fill_one(
  state: State,
  viewer: Viewer,
  series: SeriesId,
  track: Track,
  grid: Grid,
  max_seam: Interval,
  room: Size,
) -> Track {
  end = Sample { time: track.span.first, value: track.first_value }
  start = start_of_seam(state, viewer, series, end.time) else return track
  if end.time - start.time > max_seam or not grid.bridges(start, end) { return track }
  inside = holes.on_grid(start.time + 1, end.time - 1, grid.period) else return track

  // A re-upload's seam may cross samples, which aren't its to change.
  crossed = versions_across(state, series, end.time)
  unfilled = holes.find(state, viewer, series, crossed, inside, grid.period, room)
  track.with_seam(unfilled, samples_in(unfilled, start, end, grid.period, room))
}

// Returns the closest last reading before this time, and of a tie, the latest version's. It's none
// if that dump arrived without `max_seam_us`.
fn start_of_seam(state: State, viewer: Viewer, series: SeriesId, time: Time) -> Sample? {
  closest = scales.flat_map(scale => {
    rows = state.versions.all_by(it => it.end).under((series, scale)).before((series, scale, time))
    rows.reversed()
      .limit(1)
      .keys()
      .map(key => (history.version_of(state, viewer, series, key.1), key.1))
  })

  (version, _) = try closest.max_by(((found, number)) => (found.span.last, number))
  Sample { time: version.span.last, value: try version.last_value }
}

// Returns the numbers of the versions that may reach into a seam that ends at this time, in order.
// None ends inside the seam, so each ends later, and by no more than its scale. Reading all of the
// series' versions instead would make resending a long history take quadratic time.
fn versions_across(state: State, series: SeriesId, time: Time) -> List<Int> {
  numbers = scales.flat_map(scale => {
    rows = state.versions.all_by(it => it.end)
    rows.from((series, scale, time)).through((series, scale, time + scale)).keys().map(key => key.1)
  })

  numbers.sorted()
}

// Interpolates across the holes. Fails if that would take more than `room` samples.
fn samples_in(
  unfilled: Holes,
  start: Sample,
  end: Sample,
  period: Interval,
  room: Size,
) -> List<Sample> {
  var made = List<Sample>()
  for hole in unfilled {
    for time in hole.first..=hole.last by period {
      if made.size >= room { fail Failure { reason: :too_many_samples } }
      made.push(Sample { time, value: resample.interpolate(start, end, time) })
    }
  }

  made
}
