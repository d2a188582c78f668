// A slow version of the rules for segments, which drawn dumps are compared with. All that it shares
// with the code is the line that's fitted to one segment's pulses, which drift.tests checks.
import ./alignment { Limits, SegmentReport }
import ./drift { Correction }
import ./failures { Failure }
import ./raw_dump { Pulse }
import ./resample { Grid, Interval }
import ./samples { Time, max_time }
import ./state { Hub }
import ./timeline

// `first` and `last` are positions in the dump's pulses.
data Part { first: Int, last: Int, line: Correction }

fn plain_segments(pulses: [Pulse], length: Int) -> List<(Int, Int)> {
  var complete = List<(Int, Int)>(), first = 0
  for at, pulse in pulses {
    if at - first + 1 >= 3 and pulse.hub_time - pulses[first].hub_time >= length {
      complete.push((first, at))
      first = at
    }
  }

  (last_start, _) = complete.pop() else (0, 0)
  complete + [(last_start, pulses.size - 1)]
}

fn renumbered(take failure: Failure, earlier: Int) -> Failure {
  if edit failure.pulse is some(named) { named.number += earlier }
  if edit failure.conflicts_with is some(others) {
    for edit other in others { other.number += earlier }
  }

  failure
}

fn plain_parts(pulses: [Pulse], tolerance: Time, length: Int) -> List<Part> {
  if pulses.size < 2 { fail Failure { reason: :too_few_pulses } }
  parts = plain_segments(pulses, length).map(((first, last)) => {
    line = drift.fit(pulses[first..=last], tolerance) catch failure {
      fail renumbered(failure, first)
    }

    Part { first, last, line }
  })

  lines_advance = parts.all(part => part.line.runs_forward())
  bridges_advance = parts[1..].all(part => {
    pulse_time(pulses, parts, part.first - 1) < pulse_time(pulses, parts, part.first)
  })

  if not (lines_advance and bridges_advance) { fail Failure { reason: :clock_reversed } }
  parts
}

fn pulse_time(pulses: [Pulse], parts: [Part], at: Int) -> i128 {
  part = parts.last_where(part => part.first <= at <= part.last) else panic("no segment has it")
  part.line.apply(pulses[at].hub_time)
}

fn reading_time(pulses: [Pulse], parts: [Part], time: Time) -> i128 {
  for part in parts[1..] {
    (start, end) = (pulses[part.first - 1].hub_time, pulses[part.first].hub_time)
    if start <= time <= end {
      weighted = pulse_time(pulses, parts, part.first - 1) * (end - time)
        + pulse_time(pulses, parts, part.first) * (time - start)
      rounds_up = 2 * weighted.floor_mod(end - start) >= end - start
      return weighted.floor_div(end - start) + if rounds_up { 1 } else { 0 }
    }
  }

  part = parts.first_where(part => time <= pulses[part.last].hub_time) else parts[parts.size - 1]
  part.line.apply(time)
}

// `times` are hub times, in order.
fn expect_plain_answer(pulses: [Pulse], tolerance: Time, length: Interval, times: [Time]) {
  parts = plain_parts(pulses, tolerance, length) catch expected {
    expect timeline.fit(pulses, tolerance, length) fails Failure(failure) and failure == expected
    return
  }

  fitted = timeline.fit(pulses, tolerance, length)
  expect fitted.legs.map(leg => (Int(leg.segment.first), Int(leg.segment.last)))
    == parts.map(part => (part.first, part.last))

  corrected = times.map(time => fitted.apply(time))
  expect corrected == times.map(time => reading_time(pulses, parts, time))
  expect corrected.is_sorted()

  errors = List.filled_by(
    pulses.size,
    at => (pulse_time(pulses, parts, at) - pulses[at].reference_time).abs(),
  )
  expect errors.all(error => error <= tolerance) and errors.max() == fitted.worst_error(pulses)
}

type Small = Int where 0 <= it <= 12

// Each step is how far the hub's clock goes on, and how much the reference gains on it, plus 3.
fn pulses_after(steps: [(Small, Small)]) -> List<Pulse> {
  var pulses = List<Pulse>(), hub_time = 5, reference_time = 100
  for (step, gain) in steps.first_items(16) {
    hub_time += step + 1
    reference_time += step + 1 + gain - 3
    pulses.push(Pulse { line: pulses.size + 1, hub_time, reference_time })
  }

  pulses
}

test "every microsecond of a small dump is moved as the plain version moves it" (
  steps: List<(Small, Small)>,
  tolerance: Small,
  length: Small,
) {
  expect_plain_answer(
    pulses_after(steps),
    tolerance,
    3 * length + 1,
    List.filled_by(220, time => time),
  )
}

test "times of any size are moved as the plain version moves them" (
  pairs: List<(Time, Time)>,
  tolerance: Time,
  length: Interval,
  times: List<Time>,
) {
  references = pairs.map(pair => pair.1).sorted()
  var pulses = List<Pulse>()
  for at, hub_time in pairs.map(pair => pair.0).sorted() {
    pulses.push(Pulse { line: at + 1, hub_time, reference_time: references[at] })
  }

  pulses.dedup_by(pulse => pulse.hub_time)
  expect_plain_answer(pulses, tolerance, length, times.sorted())
}

test "a dump of one segment comes out as it does without the setting, but for the list" (
  steps: List<(Small, Small)>,
  tolerance: Small,
  max_drift: drift.MaxDrift?,
) {
  pulses = pulses_after(steps)
  var contents = "reading,0,a,1\nreading,40,a,7\nreading,220,a,2\n"
  for pulse in pulses {
    contents.add("sync,{pulse.hub_time},{pulse.reference_time}\n")
  }

  // It's the shortest length that makes one segment.
  length = 1 + max_time.partition_point(n => plain_segments(pulses, n + 1).size > 1)
  hub = Hub { grid: Grid { period: 3 }, tolerance, limits: Limits { max_drift } }
  with_segments = Hub { ..hub, segment_length: length }
  var expected = alignment.align(contents, hub) catch before {
    expect alignment.align(contents, with_segments) fails Failure(failure) and failure == before
    return
  }

  only = SegmentReport {
    first_pulse: 1,
    last_pulse: pulses.size,
    drift_ppm: expected.clock.drift_ppm,
  }

  expected.clock.segments = [only]
  expect alignment.align(contents, with_segments) == expected
}
