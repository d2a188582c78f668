import ./failures { MissedPulse }
import ./samples { max_time }

// Each pair is a hub time and a reference time.
fn pulses_at(times: [(Int, Int)]) -> List<Pulse> {
  List.filled_by(times.size, i => Pulse {
    line: i + 1,
    hub_time: times[i].0,
    reference_time: times[i].1,
  })
}

fn even_to(end: Int) -> List<Pulse> {
  pulses_at(List.filled_by(end / 1000 + 1, i => (i * 1000, i * 1000)))
}

test "a bridge leads from one line to the next, and the outer lines go on past the pulses" {
  // The second line is 4 later than the first.
  pulses = pulses_at([(100, 100), (1000, 1000), (2100, 2100), (3100, 3108), (4100, 4100)])
  (hub_time, corrected) = each(
    (0, 0),
    (1000, 1000),
    (1137, 1137),
    (1138, 1139),
    (1550, 1552),
    (2099, 2103),
    (2100, 2104),
    (9000, 9004),
  )

  expect fit(pulses, 5, 2000).apply(hub_time) == corrected
}

test "a bridge has to end later than it starts" {
  // It ends at 1996.
  with_second = [1995, 1996, 1997].map(x => {
    pulses_at([(0, 0), (x, x), (2000, 2000), (3000, 2992), (4000, 4000)])
  })

  expect fit(with_second[0], 5, 2000) succeeds
  expect fit(with_second[each(1, 2)], 5, 2000) fails Failure { reason: :clock_reversed, .. }
}

test "a bridge may be as long as times allow" {
  (half, top) = (max_time / 2, max_time - 2)
  pulses = pulses_at([(0, 0), (1, 1), (top, top), (top + 1, top + 1), (top + 2, top + 2)])
  expect fit(pulses, 0, 1).apply(half) == half
}

test "a pulse that misses in a later segment is found before a line that doesn't run forward" {
  stands_still = [(0, 9), (1000, 9), (2000, 9), (3000, 1009)]
  expect fit(pulses_at(stands_still + [(4000, 2009)]), 5, 2000) fails Failure {
    reason: :clock_reversed,
    ..,
  }

  expect fit(pulses_at(stands_still + [(4000, 2900)]), 5, 2000) fails Failure {
    pulse: some(MissedPulse { number: 5, .. }),
    ..,
  }
}

test "a dump may have 1,000 segments, which is checked before any is fitted" {
  expect fit(even_to(2_001_000), 5, 1).legs.size == 1000

  var pulses = even_to(2_002_000)
  pulses[1].reference_time += each(0, 500)
  expect fit(pulses, 5, 1) fails Failure { reason: :too_many_segments, .. }
}

test "it takes two pulses, whose line runs forward" {
  length: Interval? = each(none, some(1))
  expect fit([], 10, length) fails Failure { reason: :too_few_pulses, .. }
  expect fit(even_to(0), 10, length) fails Failure { reason: :too_few_pulses, .. }
  expect fit(pulses_at([(0, 500), (1000, each(500, 0))]), 10, length) fails Failure {
    reason: :clock_reversed,
    ..,
  }
}

// The hub's clock counts each of these while 2000 microseconds pass, for one segment each.
fn timeline_counting(counts: [Int]) -> Timeline {
  var times: List<(Int, Int)> = [(0, 0)]
  for count in counts {
    for _ in 0..2 {
      (hub_time, reference_time) = times[times.size - 1]
      times.push((hub_time + count / 2, reference_time + 1000))
    }
  }

  fit(pulses_at(times), 0, 1)
}

test "the clock's drift is the furthest from zero, and the earliest of a tie" {
  expect timeline_counting([2002, 1990, 2004]).most_drifting().drift_ppm() == -5000.0
  expect timeline_counting([2000, 2010, 1990]).most_drifting().drift_ppm() == 5000.0
  expect timeline_counting([2000, 1990, 2010]).most_drifting().drift_ppm() == -5000.0
}

test "drifts are compared exactly, where their floats tie" {
  // The first gains n in every 2n + 1, and the second loses n + 1 in every 2n + 3.
  n = 1_000_000_000
  var times: List<(Int, Int)> = [(0, 0)]
  for i in 1..=2 { times.push((i * (3 * n + 1), i * (2 * n + 1))) }
  for i in 1..=2 {
    times.push((times[2].0 + i * (n + 2), times[2].1 + i * (2 * n + 3)))
  }

  fitted = fit(pulses_at(times), 0, 1)
  expect fitted.most_drifting().drift_ppm() == -fitted.legs[0].correction.drift_ppm()
}

test "the earliest drift that's past the limit is given, and not the largest" {
  expect timeline_counting([2002, 1996, 2010]).check_drift(1000) fails Failure {
    drift_ppm: some(ppm),
    ..,
  } and ppm == -2000.0
}
