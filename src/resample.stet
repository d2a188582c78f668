// Resamples a sensor's readings onto its hub's grid of reference times.
import ./failures { Failure }
import ./samples { Sample, Time, max_time, strictly_increase }

pub type Interval = Int where 1 <= it <= max_time

// A series has its samples at the multiples of `period`, so that those of every dump line up. It
// has none between two readings that are more than `max_gap` apart.
pub data Grid { period: Interval, max_gap: Interval? = none }

// Interpolates linearly between readings. Fails if that would take more than `room` samples.
pub fn resample(readings: [Sample], grid: Grid, room: Size) -> List<Sample> {
  proved require strictly_increase(readings)
  claim if succeeds { strictly_increase(result) }
  claim if succeeds {
    every sample in result {
      readings[0].time <= sample.time <= readings[readings.size - 1].time
    }
  }

  claim if succeeds {
    every sample in result { sample.time % grid.period == 0 }
  }

  var resampled = List<Sample>()
  for at, reading in readings {
    var time = reading.time.round_up(grid.period)
    if at > 0 and grid.bridges(readings[at - 1], reading) {
      time = (readings[at - 1].time + 1).round_up(grid.period)
    }

    while time <= reading.time {
      invariant strictly_increase(resampled)
      invariant time % grid.period == 0 and time >= readings[0].time
      invariant every sample in resampled {
        readings[0].time <= sample.time <= reading.time and sample.time < time
      }

      if resampled.size >= room { fail Failure { reason: :too_many_samples } }

      value = if time == reading.time {
        reading.value
      } else {
        interpolate(readings[at - 1], reading, time)
      }

      resampled.push(Sample { time, value })
      time += grid.period
    }
  }

  resampled
}

fn Grid.bridges(self, earlier: Sample, later: Sample) -> Bool {
  @max_gap is none or (@max_gap is some(max_gap) and later.time - earlier.time <= max_gap)
}

fn interpolate(earlier: Sample, later: Sample, time: Time) -> F64 {
  fraction = F64(time - earlier.time) / F64(later.time - earlier.time)
  value = earlier.value + (later.value - earlier.value) * fraction

  // Rounding can carry the sum just past the later reading.
  value.clamp(min(earlier.value, later.value), max(earlier.value, later.value))
}
