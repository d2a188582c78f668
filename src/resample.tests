fn samples_of(pairs: [(Int, F64)]) -> List<Sample> {
  pairs.map(((time, value)) => Sample { time, value })
}

const every_ten = Grid { period: 10 }

test "values are interpolated onto the grid, and never beyond the readings" {
  readings = samples_of([(5, 0.0), (25, 2.0), (30, 7.0), (39, 1.0)])
  expect resample(readings, every_ten, 99) == samples_of([(10, 0.5), (20, 1.5), (30, 7.0)])
}

test "a gap that's too long is left empty" {
  readings = samples_of([(0, 0.0), (20, 2.0), (41, 9.0), (70, 7.0)])
  grid = Grid { period: 10, max_gap: 20 }
  expect resample(readings, grid, 99) == samples_of([(0, 0.0), (10, 1.0), (20, 2.0), (70, 7.0)])
}

expect resample(samples_of([(7, 1.0)]), every_ten, 99) == []
expect resample(samples_of([(0, -1e300), (20, 1e300)]), every_ten, 3)[1].value == 0.0
expect resample(samples_of([(0, 1.0), (max_time, 1.0)]), Grid { period: max_time }, 2).size == 2

expect resample(samples_of([(0, 1.0), (20, 1.0)]), every_ten, 2) fails Failure {
  reason: :too_many_samples,
  ..,
}

type Step = Int where 1 <= it <= 12

test "it matches a search of every microsecond" (
  steps: List<(Step, i8)>,
  period: Step,
  max_gap: Step?,
) {
  var readings = List<Sample>(), now = -1
  for (step, value) in steps {
    now += step
    readings.push(Sample { time: now, value: F64(value) })
  }

  var expected = List<Sample>()
  for time in 0..=now {
    before = readings.last_where(reading => reading.time <= time) else continue
    after = readings.first_where(reading => reading.time >= time) else continue
    gap = after.time - before.time
    if time % period != 0 or gap > (max_gap else 12) { continue }
    weighted = before.value * F64(after.time - time) + after.value * F64(time - before.time)
    expected.push(Sample { time, value: if gap == 0 { before.value } else { weighted / F64(gap) } })
  }

  found = resample(readings, Grid { period, max_gap: max_gap.map(gap => gap) }, expected.size)
  expect found.map(sample => sample.time) == expected.map(sample => sample.time)
  for at, sample in found { expect (sample.value - expected[at].value).abs() < 1e-12 }
}
