// Turns a raw dump into samples on the reference timebase, for each of its sensors.
import json { Json }
import ./drift { Correction }
import ./failures { Failure }
import ./raw_dump
import ./resample { Grid }
import ./samples { Sample, Span, Time, strictly_increase }

// All of a dump's samples are saved in one change, so they have to fit in one.
const max_samples = 2_000_000

// `span` runs from the sensor's first reading to its last, and is what the samples replace.
pub type Track {
  pub readonly sensor: Text,
  pub readonly span: Span,
  pub readonly samples: List<Sample>,
}
  claim strictly_increase(@samples)
  claim every sample in @samples { @span.has(sample.time) }

pub Track is Equal

pub fn Track.new(sensor: Str, span: Span, take samples: List<Sample>) -> Track {
  proved require strictly_increase(samples) and every sample in samples { span.has(sample.time) }

  Track { sensor, span, samples }
}

// What the sync pulses showed about the hub's clock.
pub data ClockReport { pulses: Int, drift_ppm: F64, worst_error_us: Int }
pub ClockReport is Json

pub data Alignment { clock: ClockReport, tracks: List<Track> }

pub fn align(contents: [u8], grid: Grid, tolerance: Time) -> Alignment {
  claim if succeeds {
    every track in result.tracks {
      strictly_increase(track.samples) and every sample in track.samples {
        track.span.has(sample.time) and sample.time % grid.period == 0
      }
    }
  }

  claim if succeeds { result.clock.worst_error_us <= tolerance }

  dump = raw_dump.parse(contents)
  correction = drift.fit(dump.pulses, tolerance)
  var tracks = List<Track>(), room = max_samples
  for sensor, readings in dump.readings {
    corrected = correct(readings, correction)
    span = Span { first: corrected[0].time, last: corrected[corrected.size - 1].time }
    resampled = resample.resample(corrected, grid, room)
    room -= resampled.size
    tracks.push(Track { sensor, span, samples: resampled })
  }

  clock = ClockReport {
    pulses: dump.pulses.size,
    drift_ppm: correction.drift_ppm(),
    worst_error_us: Int(correction.worst_error(dump.pulses)),
  }

  Alignment { clock, tracks }
}

// Moves readings to reference time. Of those that land on the same microsecond, the last is kept.
fn correct(readings: [Sample], correction: Correction) -> List<Sample> {
  claim if succeeds { strictly_increase(result) }

  var corrected = List<Sample>()
  for reading in readings {
    time = correction.apply(reading.time)
    if not (0 <= time <= samples.max_time) { fail Failure { reason: :out_of_range } }
    if corrected.last() is some(previous) and previous.time >= time {
      if previous.time > time { panic("a correction keeps readings in order") }
      _ = corrected.pop()
    }

    corrected.push(Sample { time: Int(time), value: reading.value })
  }

  corrected
}
