import ./timeline

const today = 1_800_000_000_000_000

// A pulse each second, whose reference times are off by these many microseconds.
fn pulses_off_by(errors: [Int]) -> List<Pulse> {
  List.filled_by(errors.size, i => {
    Pulse { line: 10 + i, hub_time: i * 1_000_000, reference_time: today + i * 999_950 + errors[i] }
  })
}

// Returns the number of the pulse that's said to miss.
fn missed(pulses: [Pulse], tolerance: Time) -> Int? {
  _ = timeline.fit(pulses, tolerance, none) catch failure { return failure.pulse?.number }
  none
}

test "a steady drift is removed exactly, between the pulses and beyond them" {
  correction = fit(pulses_off_by([0, 0, 0]), 0)
  expect correction.apply(500_000) == today + 499_975
  expect correction.apply(10_000_000) == today + 9_999_500
  expect correction.drift_ppm().to_fixed(2) == "50.00"
}

test "a pulse may be exactly at the tolerance" {
  // Least squares would leave the middle pulse 16 away.
  pulses = pulses_off_by([0, 0, 20, 0, 0])
  expect missed(pulses, 10) is none
  expect fit(pulses, 9) fails Failure {
    reason: :pulse_misses,
    line: some(12),
    pulse: some(MissedPulse { number: 3, hub_time_us: 2_000_000, .. }),
    conflicts_with: _,
    drift_ppm: none,
  }
}

test "one bad pulse is named, wherever it is" {
  var errors = List.filled(8, 0)
  at = each(0..8)
  errors[at] = each(-5_000_000, -25, 25, 5_000_000)
  expect missed(pulses_off_by(errors), 10) == at + 1
}

test "a failure in a later part of a dump numbers its pulses from the dump's start" {
  expect fit(pulses_off_by([0, 0, 0, 0, 90, 0, 0])[3..6], 10, skipped: 3) fails Failure {
    line: some(15),
    pulse: some(MissedPulse { number: 6, .. }),
    conflicts_with: some([
      ConflictingPulse { number: 4, line: 13, .. },
      ConflictingPulse { number: 5, line: 14, .. },
    ]),
    ..,
  }
}

expect missed(pulses_off_by([0, 0, 0, 500, 0, 0, 900, 0]), 10) == 4        // two bad pulses
expect missed(pulses_off_by([0, 0, 0, 900, 900, 900, 900, 900]), 10) == 4  // The clock jumps.

// A plain version that shares nothing with the code. A line can pass close enough to every pulse
// exactly when one can for every three of them, and for three it goes halfway to the middle one.
fn tolerance_needed(pulses: [Pulse]) -> i128 {
  var needed = i128(0)
  for i, a in pulses {
    for j, b in pulses[i + 1..] {
      for c in pulses[i + j + 2..] {
        width = i128(c.hub_time - a.hub_time)
        bend = width * (b.reference_time - a.reference_time)
          - i128(c.reference_time - a.reference_time) * (b.hub_time - a.hub_time)
        needed = max(needed, (bend.abs() + width) / (2 * width))
      }
    }
  }

  needed
}

fn expect_plain_answer(pulses: [Pulse], tolerance: Time) {
  if tolerance_needed(pulses) <= tolerance {
    expect missed(pulses, tolerance) is none
    return
  }

  positions = List.filled_by(pulses.size, at => at)
  without = positions.map(at => tolerance_needed(pulses[..at] + pulses[at + 1..]))
  outliers = positions.filter(at => without[at] <= tolerance and without[at] == without.min())
  breaks = positions.filter(at => tolerance_needed(pulses[..at + 1]) > tolerance)
  named = outliers.last() else breaks[0]
  expect missed(pulses, tolerance) == named + 1
  expect fit(pulses, tolerance) fails Failure { conflicts_with: some([a, b]), .. }
    and tolerance_needed([named, a.number - 1, b.number - 1].sorted().map(at => pulses[at]))
      > tolerance
}

test "however many pulses are wrong, a failure gives at least one of them" {
  var errors = List.filled(8, 0)
  wrong = each(1..255)  // Each bit says whether a pulse is wrong.
  for at in 0..8 {
    if (wrong >> at) & 1 == 1 { errors[at] = 9000 + 1000 * at * at }
  }

  expect fit(pulses_off_by(errors), 10) fails Failure {
    pulse: some(named),
    conflicts_with: some([a, b]),
    ..,
  } and [named.number, a.number, b.number].any(number => errors[number - 1] != 0)
}

type Small = Int where 0 <= it <= 12

test "a dump fails only if no line fits, and the right pulse is named" (
  steps: List<(Small, Small)>,
  tolerance: Small,
) {
  var pulses = List<Pulse>(), hub_time = 0
  for (step, error) in steps.first_items(12) {
    hub_time += step + 1
    pulses.push(Pulse { line: 1, hub_time, reference_time: 20 * hub_time + error })
  }

  expect_plain_answer(pulses, tolerance)
}

test "times of any size are fitted exactly" (times: List<(Time, Time)>, tolerance: Time) {
  var pulses = times.first_items(12)
    .sorted()
    .map(((hub_time, reference_time)) => { Pulse { line: 1, hub_time, reference_time } })

  pulses.dedup_by(pulse => pulse.hub_time)
  expect_plain_answer(pulses, tolerance)
}
