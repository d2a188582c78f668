// Fills the seam between a sensor's first reading in a dump and its last in an earlier one.
import ./access { Viewer }
import ./alignment { Alignment, Track, max_samples }
import ./failures { Failure }
import ./holes
import ./resample { Interval }
import ./samples { Holes, Sample, Time, includes, is_in_any, strictly_increase }
import ./state { Dump, Hub, SeriesId, State }
import ./stored { end_of }
import ./version_search

// Whether a sample is on the grid, strictly between two readings, and between their values.
spec fn is_between(sample: Sample, start: Sample, end: Sample, period: Interval) -> Bool {
  sample.time % period == 0
    and start.time < sample.time < end.time
    and (start.value <= sample.value <= end.value or end.value <= sample.value <= start.value)
}

// `filled` has the track's samples. Any other is in a seam that's short enough, from the last
// reading of one of the series' versions to the track's first.
spec fn is_filled_from(
  filled: Track,
  track: Track,
  state: State,
  series: SeriesId,
  hub: Hub,
) -> Bool {
  end = Sample { time: track.span.first, value: track.first_value }
  filled.sensor == track.sensor
    and filled.span == track.span
    and filled.last_value == track.last_value
    and (every sample in track.samples { includes(filled.samples, sample) })
    and every sample in filled.samples {
      includes(track.samples, sample) or any number: Int {
        end_of(state.versions, series, number) is some(start)
          and is_between(sample, start, end, hub.grid.period)
          and hub.max_seam is some(max_seam)
          and end.time - start.time <= min(max_seam, hub.grid.max_gap else max_seam)
      }
    }
}

// Returns the dump's alignment with its seams' samples, for the next version of each of its series.
pub fn fill(
  state: State,
  viewer: Viewer,
  dump: Dump,
  aligned: Frozen<Alignment>,
) -> Frozen<Alignment> {
  claim if succeeds {
    result.tracks.size == aligned.tracks.size and every at, track in aligned.tracks {
      series = SeriesId { lab: viewer.lab(), hub: dump.hub, sensor: track.sensor }
      is_filled_from(result.tracks[at], track, state, series, dump.settings)
    }
  }

  claim succeeds or fails Failure { reason: :too_many_samples, .. }

  if not dump.settings.has_seams() { return aligned }

  var tracks = List<Track>(), room = max_samples - aligned.sample_count()
  for track in aligned.tracks {
    series = SeriesId { lab: viewer.lab(), hub: dump.hub, sensor: track.sensor }
    filled = fill_one(state, viewer, series, track, dump.settings, room)
    room -= filled.samples.size - track.samples.size
    tracks.push(filled)
  }

  Frozen.of(Alignment { clock: aligned.clock, tracks })
}

fn fill_one(
  state: State,
  viewer: Viewer,
  series: SeriesId,
  track: Track,
  hub: Hub,
  room: Size,
) -> Track {
  claim if succeeds { is_filled_from(result, track, state, series, hub) }
  claim succeeds or fails Failure { reason: :too_many_samples, .. }

  end = Sample { time: track.span.first, value: track.first_value }
  start = start_of_seam(state, viewer, series, end.time) else return track
  if not hub.allows_seam(start, end) { return track }
  inside = holes.on_grid(start.time + 1, end.time - 1, hub.grid.period) else return track

  // A re-upload's seam may cross samples, which aren't its to change. No version ends inside the
  // seam, so any that reaches into it reaches its end.
  crossed = version_search.covers_near(state, viewer, series, end.time)
  unfilled = holes.find(state, viewer, series, crossed, inside, hub.grid.period, room)
  track.with_seam(samples_in(unfilled, start, end, hub.grid.period, room))
}

// Returns the reading that a seam to this time starts at. Only the closest is ever tried.
fn start_of_seam(state: State, viewer: Viewer, series: SeriesId, time: Time) -> Sample? {
  claim if result is some(start) {
    any number: Int { end_of(state.versions, series, number) == start }
  }

  closest = try version_search.closest_before(state, viewer, series, time)

  // A dump that arrived without `max_seam_us` has no last value.
  value = try closest.version.last_value

  // A later dump that overlaps it may be its repair.
  if version_search.is_overlapped(state, viewer, series, closest) { return none }
  Sample { time: closest.version.span.last, value }
}

// Interpolates across the holes. Fails if that would take more than `room` samples.
fn samples_in(
  unfilled: Holes,
  start: Sample,
  end: Sample,
  period: Interval,
  room: Size,
) -> List<Sample> {
  require every hole in unfilled {
    start.time < hole.first and hole.last < end.time and hole.first % period == 0
  }

  claim if succeeds { strictly_increase(result) }
  claim if succeeds {
    every sample in result {
      is_in_any(unfilled, sample.time) and is_between(sample, start, end, period)
    }
  }

  claim succeeds or fails Failure { reason: :too_many_samples, .. }

  var made = List<Sample>()
  for hole in unfilled {
    for time in hole.first..=hole.last by period {
      if made.size >= room { fail Failure { reason: :too_many_samples } }
      made.push(Sample { time, value: resample.interpolate(start, end, time) })
    }
  }

  made
}
