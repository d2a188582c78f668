// Resamples a sensor's readings onto its hub's grid of reference times.
import ./failures { Failure }
import ./samples { Sample, Time, max_time, strictly_increase }

pub type Interval = Int where 1 <= it <= max_time

// A series has its samples at the multiples of `period`, so that those of every dump line up. It
// has none between two readings that are more than `max_gap` apart.
pub data Grid { period: Interval, max_gap: Interval? = none }

// Whether a time is that of this reading, or is in a gap before it that the grid allows.
spec fn reaches(readings: [Sample], at: Int, grid: Grid, time: Int) -> Bool {
  0 <= at < readings.size
    and (time == readings[at].time
      or (at > 0
        and readings[at - 1].time < time < readings[at].time
        and readings[at].time - readings[at - 1].time <= (grid.max_gap else max_time)))
}

// A sample has the value of a reading at its time, or else one between those on either side.
spec fn is_taken_from(readings: [Sample], at: Int, grid: Grid, sample: Sample) -> Bool {
  reaches(readings, at, grid, sample.time)
    and if sample.time == readings[at].time {
      sample.value == readings[at].value
    } else {
      (before, after) = (readings[at - 1].value, readings[at].value)
      before <= sample.value <= after or after <= sample.value <= before
    }
}

// There's a sample at each time on the grid that the readings reach, and at no other.
pub spec fn are_resampled(samples: [Sample], readings: [Sample], grid: Grid) -> Bool {
  (every sample in samples {
    sample.time % grid.period == 0
      and any at in 0..readings.size { is_taken_from(readings, at, grid, sample) }
  }) and every at in 0..readings.size { has_all_that_reach(samples, readings, at, grid) }
}

spec fn has_all_that_reach(samples: [Sample], readings: [Sample], at: Int, grid: Grid) -> Bool {
  every time: Int {
    if time % grid.period == 0 and reaches(readings, at, grid, time) {
      any sample in samples { sample.time == time }
    }
  }
}

// Interpolates linearly between readings. Fails if that would take more than `room` samples.
pub fn resample(readings: [Sample], grid: Grid, room: Size) -> List<Sample> {
  proved require strictly_increase(readings)
  claim if succeeds { strictly_increase(result) }
  claim if succeeds {
    every sample in result {
      readings[0].time <= sample.time <= readings[readings.size - 1].time
    }
  }

  claim if succeeds { are_resampled(result, readings, grid) }
  claim succeeds or fails Failure { reason: :too_many_samples, .. }

  var resampled = List<Sample>()
  for at, reading in readings {
    var time = reading.time.round_up(grid.period)
    if at > 0 and grid.allows_gap(readings[at - 1], reading) {
      time = (readings[at - 1].time + 1).round_up(grid.period)
    }

    while time <= reading.time {
      invariant time % grid.period == 0 and time >= readings[0].time
      invariant every sample in resampled {
        readings[0].time <= sample.time <= reading.time and sample.time < time
      }

      // Each sample so far is taken from the readings, and no time has been skipped.
      invariant every sample in resampled {
        any i in 0..readings.size { is_taken_from(readings, i, grid, sample) }
      }

      invariant every earlier: Int {
        if earlier < time and earlier % grid.period == 0 and reaches(readings, at, grid, earlier) {
          any sample in resampled { sample.time == earlier }
        }
      }

      if resampled.size >= room { fail Failure { reason: :too_many_samples } }

      value = if time == reading.time {
        reading.value
      } else {
        interpolate(readings[at - 1], reading, time)
      }

      resampled.push(Sample { time, value })

      time += grid.period
    }
  }

  resampled
}

// Whether two readings are close enough to interpolate between.
pub fn Grid.allows_gap(self, earlier: Sample, later: Sample) -> Bool {
  @max_gap is none or (@max_gap is some(max_gap) and later.time - earlier.time <= max_gap)
}

pub fn interpolate(earlier: Sample, later: Sample, time: Time) -> F64 {
  claim result.is_nan()
    or earlier.value <= result <= later.value
    or later.value <= result <= earlier.value

  fraction = F64(time - earlier.time) / F64(later.time - earlier.time)
  value = earlier.value + (later.value - earlier.value) * fraction

  // Rounding can carry the sum just past the later reading.
  value.clamp(min(earlier.value, later.value), max(earlier.value, later.value))
}
