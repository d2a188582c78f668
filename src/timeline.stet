// Takes a dump's hub times to reference times, by a straight line for each segment of its pulses.
//
// Two segments' lines seldom agree at the pulse that they share. So from the pulse before that one,
// a bridge leads from the earlier line to the later, and time doesn't jump.
part proofs/timeline

import ./drift { Correction, Line, MaxDrift }
import ./failures { Failure }
import ./raw_dump { Pulse, are_in_order }
import ./resample { Interval }
import ./samples { Time }
import ./segments { Segment }

const max_segments = 1000

// One leg of a timeline, which is a segment and its line. `start` is the hub time of its first
// pulse, and `bridge_start` that of the one before its last, where a bridge begins if another leg
// follows.
pub data Leg { segment: Segment, correction: Correction, start: Time, bridge_start: Time }

pub type Timeline { pub readonly legs: List<Leg> }
  claim are_consecutive(@legs) and run_forward(@legs)

spec fn are_consecutive(legs: [Leg]) -> Bool {
  legs.size > 0 and every i in 0..legs.size {
    legs[i].start <= legs[i].bridge_start
      and every j in i + 1..legs.size { legs[i].bridge_start < legs[j].start }
  }
}

spec fn run_forward(legs: [Leg]) -> Bool {
  (every leg in legs { leg.correction.line().rise > 0 })
    and every at in 1..legs.size { bridge(legs[at - 1], legs[at]).rise > 0 }
}

// The straight line through the corrected times of a shared pulse and the one before it.
spec fn bridge(earlier: Leg, later: Leg) -> Line {
  from = earlier.correction.line().at(earlier.bridge_start)
  (rise, run) = (later.correction.line().at(later.start) - from, later.start - earlier.bridge_start)
  Line { offset: run * from - rise * earlier.bridge_start, rise, run }
}

// The line that moves a hub time which falls in the leg at `at`.
spec fn line_in(legs: [Leg], at: Int, hub_time: Int) -> Line {
  leg = legs.get(at) else return Line { offset: 0, rise: 0, run: 0 }
  if legs.get(at + 1) is some(next) and hub_time > leg.bridge_start {
    bridge(leg, next)
  } else {
    leg.correction.line()
  }
}

// The corrected time, to the nearest microsecond.
pub spec fn Timeline.at(self, hub_time: Int) -> Int {
  opaque
  at = @legs.find_last_where(leg => leg.start <= hub_time) else 0
  line_in(@legs, at, hub_time).at(hub_time)
}

// It's one straight line throughout.
pub spec fn Timeline.is_straight(self) -> Bool {
  @legs.size == 1
    and every hub_time: Int { @at(hub_time) == @legs[0].correction.line().at(hub_time) }
}

// A later hub time never gets an earlier corrected time.
pub proof fn keeps_order(timeline: Timeline, earlier: Int, later: Int) {
  require earlier <= later
  claim timeline.at(earlier) <= timeline.at(later)

  i = timeline.legs.find_last_where(leg => leg.start <= earlier) else 0
  j = timeline.legs.find_last_where(leg => leg.start <= later) else 0
  keeps_order_across(timeline.legs, i, j, earlier, later)
}

// Returns the corrected time, which may be outside the range of a Time.
pub fn Timeline.apply(self, hub_time: Time) -> i128 {
  claim result == @at(hub_time)

  at = max(@legs.partition_point(leg => leg.start <= hub_time) - 1, 0)
  leg = @legs[at]
  if hub_time > leg.bridge_start and @legs.get(at + 1) is some(next) {
    proof bridge_from_its_start(leg, next, hub_time)
    (from, to) = bridge_ends(leg, next)
    run = i128(next.start - leg.bridge_start)
    return from + (2 * (to - from) * (hub_time - leg.bridge_start) + run).floor_div(2 * run)
  }

  leg.correction.apply(hub_time)
}

fn bridge_ends(earlier: Leg, later: Leg) -> (i128, i128) {
  (earlier.correction.apply(earlier.bridge_start), later.correction.apply(later.start))
}

pub spec fn Timeline.drifts_within(self, limit: MaxDrift?) -> Bool {
  every leg in @legs { leg.correction.line().drifts_within(limit) }
}

// A little jitter makes a short bridge steep, so only the segments' lines are held to the limit.
pub fn Timeline.check_drift(self, limit: MaxDrift) {
  claim if @drifts_within(limit) {
    succeeds
  } else {
    fails Failure { reason: :drift_too_large, .. }
  }

  for leg in @legs { leg.correction.check_drift(limit) }
}

// The line whose drift is furthest from zero, or the earliest of those.
pub fn Timeline.most_drifting(self) -> Correction {
  var most = @legs[0].correction
  for leg in @legs {
    if leg.correction.drifts_more_than(most) { most = leg.correction }
  }

  most
}

// How far the furthest of these pulses is left from its reference time.
pub fn Timeline.worst_error(self, pulses: [Pulse]) -> i128 {
  claim every pulse in pulses {
    -result <= @at(pulse.hub_time) - pulse.reference_time <= result
  }

  claim result == 0
    or any pulse in pulses { result == (@at(pulse.hub_time) - pulse.reference_time).abs() }

  var worst = i128(0)
  for pulse in pulses {
    worst = max(worst, (@apply(pulse.hub_time) - pulse.reference_time).abs())
  }

  worst
}

// The leg has the hub times of its segment's pulses, and its line brings them all within the
// tolerance.
spec fn Leg.is_fitted_to(self, pulses: [Pulse], tolerance: Time) -> Bool {
  Segment { first, last } = @segment
  last < pulses.size
    and @start == pulses[first].hub_time
    and @bridge_start == pulses[last - 1].hub_time
    and every at in first..=last {
      pulses[at].is_within(tolerance, @correction.line().at(pulses[at].hub_time))
    }
}

spec fn has_line(segment: Segment, pulses: [Pulse], tolerance: Time) -> Bool {
  any leg: Leg {
    leg.segment == segment and leg.is_fitted_to(pulses, tolerance)
  }
}

// The failure's three pulses are all in one segment, and a line fits each segment before that one.
spec fn is_first_miss(
  failure: Failure,
  parts: [Segment],
  pulses: [Pulse],
  tolerance: Time,
) -> Bool {
  any missed in parts {
    missed.last < pulses.size
      and drift.shows_conflict(failure, pulses[missed.first..=missed.last], tolerance, missed.first)
      and every segment in parts {
        segment.first >= missed.first or has_line(segment, pulses, tolerance)
      }
  }
}

// With no `length`, all the pulses make one segment.
pub fn fit(pulses: [Pulse], tolerance: Time, length: Interval?) -> Timeline {
  proved require are_in_order(pulses)
  claim if succeeds {
    every pulse in pulses { pulse.is_within(tolerance, result.at(pulse.hub_time)) }
  }

  claim if succeeds {
    result.legs.map(leg => leg.segment) == segments.split(pulses, length)
      and every leg in result.legs { leg.is_fitted_to(pulses, tolerance) }
  }

  claim if pulses.size >= 2 {
    (fails Failure { reason: :too_many_segments, .. })
      == (segments.split(pulses, length).size > 1000)
  }

  claim if fails Failure { reason: :pulse_misses, .. } {
    fails Failure(failure)
      and is_first_miss(failure, segments.split(pulses, length), pulses, tolerance)
  }

  // Once every segment has its line, only a line or a bridge that doesn't run forward is refused.
  claim if pulses.size >= 2 and segments.split(pulses, length).size <= 1000 {
    if fit_legs(pulses, segments.split(pulses, length), tolerance) returns fitted {
      if run_forward(fitted) { succeeds } else { fails Failure { reason: :clock_reversed, .. } }
    } else {
      fails Failure { reason: :pulse_misses, .. }
    }
  }

  // One segment is corrected by just the line that's fitted to all the pulses.
  claim if succeeds and result.legs.size == 1 {
    result.is_straight()
      and if drift.fit(pulses, tolerance) returns only { result.legs[0].correction == only }
  }

  claim every line: Line {
    if pulses.size >= 2
        and segments.split(pulses, length).size == 1
        and drift.advance(pulses)
        and line.fits_all(pulses, tolerance) {
      succeeds
    }
  }

  if pulses.size < 2 { fail Failure { reason: :too_few_pulses } }
  parts = segments.split(pulses, length)
  if parts.size > max_segments { fail Failure { reason: :too_many_segments } }

  legs = fit_legs(pulses, parts, tolerance)
  prove are_consecutive(legs)
  for at, leg in legs {
    if not leg.correction.runs_forward() { fail Failure { reason: :clock_reversed } }
    if at > 0 {
      (from, to) = bridge_ends(legs[at - 1], leg)
      if to <= from { fail Failure { reason: :clock_reversed } }
    }
  }

  timeline = Timeline { legs }
  proof keeps_pulses_close(timeline, parts, pulses, tolerance)
  timeline
}

fn fit_legs(pulses: [Pulse], parts: [Segment], tolerance: Time) -> List<Leg> {
  proved require are_in_order(pulses) and segments.are_division_of(parts, pulses)
  claim if succeeds {
    result.size == parts.size and every at, leg in result {
      leg.segment == parts[at] and leg.is_fitted_to(pulses, tolerance)
    }
  }

  claim succeeds or fails Failure { reason: :pulse_misses, .. }
  claim if fails {
    fails Failure(failure) and is_first_miss(failure, parts, pulses, tolerance)
  }

  claim if parts.size == 1 {
    if drift.fit(pulses, tolerance) returns only { succeeds and result[0].correction == only }
  }

  claim every line: Line {
    if parts.size == 1 and drift.advance(pulses) and line.fits_all(pulses, tolerance) {
      succeeds and result[0].correction.line().rise > 0
    }
  }

  prove if parts.size == 1 { pulses[parts[0].first..=parts[0].last] == pulses }
  parts.map(segment => fit_leg(pulses, segment, tolerance))
}

fn fit_leg(pulses: [Pulse], segment: Segment, tolerance: Time) -> Leg {
  proved require are_in_order(pulses) and segment.last < pulses.size
  claim if succeeds {
    result.segment == segment and result.is_fitted_to(pulses, tolerance)
  }

  claim succeeds or fails Failure { reason: :pulse_misses, .. }

  spec own = pulses[segment.first..=segment.last]
  claim if fails {
    fails Failure(failure) and drift.shows_conflict(failure, own, tolerance, segment.first)
  }

  claim if drift.fit(own, tolerance, segment.first) returns line {
    succeeds and result.correction == line
  }

  Segment { first, last } = segment
  Leg {
    segment,
    correction: drift.fit(pulses[first..=last], tolerance, skipped: first),
    start: pulses[first].hub_time,
    bridge_start: pulses[last - 1].hub_time,
  }
}
