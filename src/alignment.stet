// Turns a raw dump into samples on the reference timebase, for each of its sensors.
import json { Json }
import ./drift { Line, MaxDrift }
import ./failures { Failure }
import ./raw_dump { RawDump, Reading }
import ./resample { Grid }
import ./samples { Sample, Span, Time, Value, is_in, strictly_increase }
import ./segments
import ./state { Hub }
import ./timeline { Leg, Timeline }

// All of a dump's samples are saved in one change, so they have to fit in one.
pub const max_samples = 2_000_000

// What a hub's sound dumps stay within. One that goes further is taken to be damaged.
pub data Limits { max_drift: MaxDrift? = none, max_extrapolation: Time? = none }

// `span` runs from the sensor's first reading to its last, and is what the samples replace. The two
// values are those readings'. `seam` runs from the first sample before the span to the last.
pub type Track {
  pub readonly sensor: Text,
  pub readonly span: Span,
  pub readonly first_value: Value,
  pub readonly last_value: Value,
  pub readonly samples: List<Sample>,
  pub readonly seam: Span? = none,
}
  claim strictly_increase(@samples)
  claim every sample in @samples { @span.has(sample.time) or is_in(@seam, sample.time) }

pub Track is Equal

// `first` and `last` are the sensor's readings at either end.
pub fn Track.new(sensor: Str, first: Sample, last: Sample, take samples: List<Sample>) -> Track {
  proved require strictly_increase(samples)
    and every sample in samples { first.time <= sample.time <= last.time }

  span = Span { first: first.time, last: last.time }
  Track { sensor, span, first_value: first.value, last_value: last.value, samples }
}

// Returns the track with these samples before its own.
pub fn Track.with_seam(self, take added: List<Sample>) -> Track {
  require @seam is none
  proved require strictly_increase(added)
  proved require every sample in added { sample.time < @span.first }

  if added.is_empty() { return self }
  seam = Span { first: added[0].time, last: added[added.size - 1].time }
  added.extend(@samples)
  Track { ..self, samples: added, seam }
}

// Pulses are numbered from 1.
pub data SegmentReport { first_pulse: Int, last_pulse: Int, drift_ppm: F64 }
pub SegmentReport is Json

// What the sync pulses showed about the hub's clock. It has `segments` if the hub asked for them.
pub data ClockReport {
  pulses: Int,
  drift_ppm: F64,
  worst_error_us: Int,
  segments: List<SegmentReport>? = none,
}

pub ClockReport is Json

pub data Alignment { clock: ClockReport, tracks: List<Track> }

pub fn Alignment.sample_count(self) -> Int { @tracks.sum(track => track.samples.size) }

// The timeline moved each reading to one of these times, and of those that it moved to the same
// time, the last is the one that's kept.
spec fn are_moved(moved: [Sample], readings: [Reading], correction: Timeline) -> Bool {
  strictly_increase(moved)
    and (every reading in readings {
      any sample in moved { sample.time == correction.at(reading.time) }
    })
    and every sample in moved {
      any at in 0..readings.size { is_last_moved_to(sample, readings, at, correction) }
    }
}

spec fn is_last_moved_to(
  sample: Sample,
  readings: [Reading],
  at: Int,
  correction: Timeline,
) -> Bool {
  0 <= at < readings.size
    and sample.time == correction.at(readings[at].time)
    and sample.value == readings[at].value
    and (at == readings.size - 1 or correction.at(readings[at + 1].time) > sample.time)
}

spec fn is_made_from(track: Track, readings: [Reading], correction: Timeline, grid: Grid) -> Bool {
  readings.size > 0
    and track.span.first == correction.at(readings[0].time)
    and track.span.last == correction.at(readings[readings.size - 1].time)
    and track.seam is none
    and any moved: List<Sample> {
      are_moved(moved, readings, correction)
        and resample.are_resampled(track.samples, moved, grid)
        and moved.first()?.value == track.first_value
        and moved.last()?.value == track.last_value
    }
}

// This one timeline brings every pulse within the tolerance, and makes each sensor's track.
spec fn is_aligned_by(
  correction: Timeline,
  tracks: [Track],
  dump: RawDump,
  grid: Grid,
  tolerance: Time,
) -> Bool {
  sensors = dump.readings.entry_list()
  (every pulse in dump.pulses { pulse.is_within(tolerance, correction.at(pulse.hub_time)) })
    and tracks.size == sensors.size
    and every at, track in tracks {
      track.sensor == sensors[at].key and is_made_from(track, sensors[at].value, correction, grid)
    }
}

// The tracks have no seams yet, since those depend on the hub's earlier dumps.
pub fn align(contents: [u8], hub: Hub) -> Alignment {
  claim if succeeds { raw_dump.parse(contents) succeeds }
  claim if succeeds { result.clock.worst_error_us <= hub.tolerance }

  // The readings are moved by the same timeline that the pulses were checked against, and its lines
  // stretch or squeeze them by no more than the hub's clock could. Without segments, it's straight.
  claim if raw_dump.parse(contents) returns parsed {
    if succeeds {
      any used: Timeline {
        is_aligned_by(used, result.tracks, parsed, hub.grid, hub.tolerance)
          and used.drifts_within(hub.limits.max_drift)
          and (hub.segment_length is not none or used.is_straight())
      }
    }
  }

  // No reading is moved by a line that's carried further past the pulses than the hub allows.
  claim if raw_dump.parse(contents) returns parsed {
    if succeeds { parsed.reaches_all(hub.limits.max_extrapolation) }
  }

  // The hub's limits refuse just the dumps that are past them, and don't change the timeline.
  claim if raw_dump.parse(contents) returns parsed {
    if timeline.fit(parsed.pulses, hub.tolerance, hub.segment_length) returns fitted {
      if not fitted.drifts_within(hub.limits.max_drift) {
        fails Failure { reason: :drift_too_large, .. }
      } else if not parsed.reaches_all(hub.limits.max_extrapolation) {
        fails Failure { reason: :reading_too_far, line: some(line), .. }
          and parsed.first_strays_at(line, hub.limits.max_extrapolation)
      } else if succeeds {
        is_aligned_by(fitted, result.tracks, parsed, hub.grid, hub.tolerance)
      } else {
        fails Failure { reason: :out_of_range | :too_many_samples, .. }
      }
    }
  }

  // A dump whose pulses are refused fails in just that way.
  claim if raw_dump.parse(contents) returns parsed {
    if timeline.fit(parsed.pulses, hub.tolerance, hub.segment_length) fails Failure(refusal) {
      fails Failure(failure) and identical(failure, refusal)
    }
  }

  // If a pulse is said to miss, then it or one of the two that are given with it is really wrong.
  claim if raw_dump.parse(contents) returns parsed {
    if fails Failure { reason: :pulse_misses, .. } {
      fails Failure(failure) and drift.shows_conflict(failure, parsed.pulses, hub.tolerance, 0)
    }
  }

  // A dump of one segment whose pulses fit is accepted, unless it's past one of the limits.
  claim if raw_dump.parse(contents) returns parsed {
    every line: Line {
      if parsed.pulses.size >= 2
          and segments.split(parsed.pulses, hub.segment_length).size == 1
          and drift.advance(parsed.pulses)
          and line.fits_all(parsed.pulses, hub.tolerance) {
        succeeds
          or fails Failure {
            reason: :drift_too_large | :reading_too_far | :out_of_range | :too_many_samples,
            ..,
          }
      }
    }
  }

  dump = raw_dump.parse(contents)
  correction = timeline.fit(dump.pulses, hub.tolerance, hub.segment_length)
  if hub.limits.max_drift is some(limit) { correction.check_drift(limit) }
  if hub.limits.max_extrapolation is some(limit) { dump.check_extrapolation(limit) }

  var tracks = List<Track>(), room = max_samples
  for sensor, readings in dump.readings {
    spec sensors = dump.readings.entry_list()

    invariant every at, track in tracks {
      track.sensor == sensors[at].key
        and is_made_from(track, sensors[at].value, correction, hub.grid)
    }

    track = track_of(sensor, readings, correction, hub.grid, room)
    room -= track.samples.size
    tracks.push(track)
  }

  clock = ClockReport {
    pulses: dump.pulses.size,
    drift_ppm: correction.most_drifting().drift_ppm(),
    worst_error_us: Int(correction.worst_error(dump.pulses)),
    segments: if hub.segment_length is none { none } else { correction.legs.map(report_on) },
  }

  Alignment { clock, tracks }
}

fn report_on(leg: Leg) -> SegmentReport {
  SegmentReport {
    first_pulse: leg.segment.first + 1,
    last_pulse: leg.segment.last + 1,
    drift_ppm: leg.correction.drift_ppm(),
  }
}

fn track_of(
  sensor: Str,
  readings: [Reading],
  correction: Timeline,
  grid: Grid,
  room: Size,
) -> Track {
  proved require readings.size > 0 and raw_dump.never_go_back(readings)
  claim if succeeds {
    result.sensor == sensor and is_made_from(result, readings, correction, grid)
  }

  claim succeeds or fails Failure { reason: :out_of_range | :too_many_samples, .. }

  corrected = correct(readings, correction)
  (first, last) = (corrected[0], corrected[corrected.size - 1])
  Track(sensor, first, last, resample.resample(corrected, grid, room))
}

// Moves readings to reference time. Of those that land on the same microsecond, the last is kept.
fn correct(readings: [Reading], correction: Timeline) -> List<Sample> {
  proved require readings.size > 0 and raw_dump.never_go_back(readings)
  claim if succeeds { are_moved(result, readings, correction) }
  claim if succeeds {
    result.first()?.time == correction.at(readings[0].time)
      and result.last()?.time == correction.at(readings[readings.size - 1].time)
  }

  claim succeeds or fails Failure { reason: :out_of_range, .. }
  claim succeeds
    == every reading in readings { 0 <= correction.at(reading.time) <= samples.max_time }

  var corrected = List<Sample>()
  for at, reading in readings {
    invariant strictly_increase(corrected)
    invariant if at == 0 {
      corrected.is_empty()
    } else {
      corrected.size > 0
        and corrected[0].time == correction.at(readings[0].time)
        and corrected[corrected.size - 1].time == correction.at(readings[at - 1].time)
        and corrected[corrected.size - 1].value == readings[at - 1].value
    }

    invariant every i in 0..at {
      any sample in corrected { sample.time == correction.at(readings[i].time) }
    }

    invariant every k in 0..corrected.size - 1 {
      any i in 0..readings.size { is_last_moved_to(corrected[k], readings, i, correction) }
    }

    time = correction.apply(reading.time)
    if not (0 <= time <= samples.max_time) { fail Failure { reason: :out_of_range } }
    prove if at > 0 { correction.at(readings[at - 1].time) <= time } by {
      timeline.keeps_order(correction, readings[at - 1].time, reading.time)
    }

    if corrected.last() is some(previous) and previous.time == time { _ = corrected.pop() }
    corrected.push(Sample { time: Int(time), value: reading.value })
  }

  corrected
}
