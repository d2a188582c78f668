// Fits a hub's drift to its sync pulses, as a straight line from hub time to reference time.
//
// The line is the one whose worst error is smallest. Least squares would sometimes leave a pulse
// outside the tolerance when another line keeps them all inside. The arithmetic is exact, since a
// float can't hold a fraction of a microsecond at today's dates.
part proofs/drift

import ./failures { ConflictingPulse, Failure, MissedPulse }
import ./raw_dump { Pulse, are_in_order }
import ./samples { Time, max_time }

type Run = Int where 1 <= it <= max_time
type Rise = Int where -max_time <= it <= max_time

// A limit on drift, in the microseconds that a clock may gain or lose in each second.
pub type MaxDrift = Int where 0 <= it <= 1_000_000

// `rise` microseconds of reference time for every `run` on the hub's clock.
data Slope { rise: Rise, run: Run }

// The line that has this slope, and lies halfway between the pulses `above` and `below`.
pub type Correction { slope: Slope, above: Pulse, below: Pulse }

// Any straight line at all. It takes a hub time to `(offset + rise * hub_time) / run`.
pub spec data Line { offset: Int, rise: Int, run: Int }

// How far past its reference time the line takes a pulse, multiplied by the line's run.
pub spec fn Line.error(self, pulse: Pulse) -> Int {
  @offset + @rise * pulse.hub_time - @run * pulse.reference_time
}

// Whether the line takes the pulse to within the tolerance, when rounded to a microsecond.
pub spec fn Line.fits(self, pulse: Pulse, tolerance: Time) -> Bool {
  @run > 0 and -(2 * tolerance + 1) * @run <= 2 * @error(pulse) < (2 * tolerance + 1) * @run
}

pub spec fn Line.fits_all(self, pulses: [Pulse], tolerance: Time) -> Bool {
  every pulse in pulses { @fits(pulse, tolerance) }
}

// Whether the hub's clock counts a million, give or take the limit, in a second of reference time.
pub spec fn Line.drifts_within(self, limit: MaxDrift?) -> Bool {
  ppm = limit else return true
  (1_000_000 - ppm) * @rise <= 1_000_000 * @run <= (1_000_000 + ppm) * @rise
}

pub spec fn Correction.line(self) -> Line {
  offset = @slope.run * (@above.reference_time + @below.reference_time)
    - @slope.rise * (@above.hub_time + @below.hub_time)
  Line { offset, rise: 2 * @slope.rise, run: 2 * @slope.run }
}

// The line's reference time, to the nearest microsecond.
pub spec fn Line.at(self, hub_time: Int) -> Int {
  opaque
  if @run > 0 {
    (2 * (@offset + @rise * hub_time) + @run).floor_div(2 * @run)
  } else {
    0
  }
}

pub proof fn fitting_is_rounding(line: Line, pulse: Pulse, tolerance: Time) {
  require line.run > 0
  claim line.fits(pulse, tolerance) == pulse.is_within(tolerance, line.at(pulse.hub_time))
}

pub proof fn passes_through(line: Line, hub_time: Int, time: Int) {
  require line.run > 0, line.offset + line.rise * hub_time == line.run * time
  claim line.at(hub_time) == time
}

pub proof fn at_from_point(line: Line, start: Int, time: Int, hub_time: Int) {
  require line.run > 0, line.offset + line.rise * start == line.run * time
  claim line.at(hub_time)
    == time + (2 * line.rise * (hub_time - start) + line.run).floor_div(2 * line.run)
}

pub proof fn keeps_order(line: Line, earlier: Int, later: Int) {
  require line.rise > 0, earlier <= later
  claim line.at(earlier) <= line.at(later)
}

// Returns the reference time, to the nearest microsecond. It may be outside the range of a Time.
pub fn Correction.apply(self, hub_time: Time) -> i128 {
  claim result == @line().at(hub_time)

  (rise, run) = (i128(@slope.rise), i128(@slope.run))
  by_above = run * @above.reference_time + rise * (hub_time - @above.hub_time)
  by_below = run * @below.reference_time + rise * (hub_time - @below.hub_time)
  (by_above + by_below + run).floor_div(2 * run)
}

pub fn Correction.runs_forward(self) -> Bool { @slope.rise > 0 }

// How many microseconds the hub's clock gains in each second of reference time.
pub fn Correction.drift_ppm(self) -> F64 { F64(@slope.run - @slope.rise) * 1e6 / F64(@slope.rise) }

// Whether this line's drift is further from zero than the other's. Both have to run forward.
pub fn Correction.drifts_more_than(self, other: Correction) -> Bool {
  i128(@slope.run - @slope.rise).abs() * other.slope.rise
    > i128(other.slope.run - other.slope.rise).abs() * @slope.rise
}

// This doesn't use `drift_ppm`, which can round a drift that's just past the limit down to it.
pub fn Correction.check_drift(self, limit: MaxDrift) {
  claim if @line().drifts_within(limit) {
    succeeds
  } else {
    fails Failure { reason: :drift_too_large, .. }
  }

  gain = i128(@slope.run - @slope.rise)
  if gain.abs() * 1_000_000 > i128(limit) * @slope.rise {
    fail Failure { reason: :drift_too_large, drift_ppm: @drift_ppm() }
  }
}

// How far the correction leaves the furthest of these pulses from its reference time.
fn Correction.worst_error(self, pulses: [Pulse]) -> i128 {
  claim every pulse in pulses {
    -result <= @apply(pulse.hub_time) - pulse.reference_time <= result
  }

  claim result == 0 or any pulse in pulses {
    result == (@apply(pulse.hub_time) - pulse.reference_time).abs()
  }

  var worst = i128(0)
  for pulse in pulses {
    worst = max(worst, (@apply(pulse.hub_time) - pulse.reference_time).abs())
  }

  worst
}

// The line may not run forward. `skipped` is how many of the dump's pulses come before these, which
// a failure's numbers count.
pub fn fit(pulses: [Pulse], tolerance: Time, skipped: Size = 0) -> Correction {
  proved require pulses.size >= 2 and are_in_order(pulses)
  claim if succeeds {
    every pulse in pulses { pulse.is_within(tolerance, result.apply(pulse.hub_time)) }
  }

  claim if succeeds and advance(pulses) { result.line().rise > 0 }

  // Pulses that any line fits are accepted.
  claim every line: Line {
    if line.fits_all(pulses, tolerance) { succeeds }
  }

  claim succeeds or fails Failure { reason: :pulse_misses, .. }
  claim if fails {
    fails Failure(failure) and shows_conflict(failure, pulses, tolerance, skipped)
  }

  best = best_fit(pulses)
  if best.correction.worst_error(pulses) > tolerance {
    proof worst_conflict(pulses, best, tolerance)
    if lone_outlier(pulses, tolerance, best.worst) is some(at) {
      fail miss(pulses, best.worst, at, skipped)
    }

    conflict = first_break(pulses, tolerance, best.worst)
    fail miss(pulses, conflict, conflict[2], skipped)
  }

  best.correction
}

pub spec fn advance(pulses: [Pulse]) -> Bool {
  every i in 0..pulses.size {
    every j in i + 1..pulses.size { pulses[i].reference_time < pulses[j].reference_time }
  }
}

// The failure gives three different pulses just as the dump has them, and no line fits all three.
// They're among `pulses`, which come after `skipped` others.
pub spec fn shows_conflict(
  failure: Failure,
  pulses: [Pulse],
  tolerance: Time,
  skipped: Int,
) -> Bool {
  Failure { line: some(line), pulse: some(named), conflicts_with: some([a, b]), .. } =
    failure else return false
  a.number < b.number
    and named.number != a.number
    and named.number != b.number
    and has_pulse(pulses, named.number - skipped, line, named.hub_time_us, named.reference_time_us)
    and has_pulse(pulses, a.number - skipped, a.line, a.hub_time_us, a.reference_time_us)
    and has_pulse(pulses, b.number - skipped, b.line, b.hub_time_us, b.reference_time_us)
    and no_line_fits(
      pulses[named.number - skipped - 1],
      pulses[a.number - skipped - 1],
      pulses[b.number - skipped - 1],
      tolerance,
    )
}

spec fn has_pulse(
  pulses: [Pulse],
  number: Int,
  line: Int,
  hub_time: Int,
  reference_time: Int,
) -> Bool {
  pulses.get(number - 1) is some(pulse)
    and pulse.line == line
    and pulse.hub_time == hub_time
    and pulse.reference_time == reference_time
}

spec fn no_line_fits(a: Pulse, b: Pulse, c: Pulse, tolerance: Time) -> Bool {
  every line: Line {
    not (line.fits(a, tolerance) and line.fits(b, tolerance) and line.fits(c, tolerance))
  }
}

// ## Naming the pulse that misses
// One bad pulse pulls the best line away from all the good ones, so the first pulse that's far from
// that line is seldom the one to repair.

fn least_tolerance(pulses: [Pulse]) -> i128 {
  proved require are_in_order(pulses)

  best_fit(pulses).correction.worst_error(pulses)
}

// Returns the position of a pulse without which all the others fit. If there are several, it's the
// one whose absence leaves the closest fit, and then the latest.
fn lone_outlier(pulses: [Pulse], tolerance: Time, suspects: [Int]) -> Int? {
  proved require are_in_order(pulses)
  claim if result is some(at) { suspects.has(at) }

  trials = suspects.map(at => (least_tolerance(pulses[..at] + pulses[at + 1..]), at))
  (needed, outlier) = try trials.min_by(((needed, at)) => (needed, -at))
  if needed <= tolerance { outlier } else { none }
}

// Returns the positions of three pulses that no line fits. The last is the first pulse that doesn't
// fit with those before it, since any conflict in the shortest run that fails has to include it.
fn first_break(pulses: [Pulse], tolerance: Time, worst: [Int; 3]) -> [Int; 3] {
  proved require are_in_order(pulses) and is_conflict(pulses, worst, tolerance)
  claim is_conflict(pulses, result, tolerance)

  var fitting = 2, failing = pulses.size, conflict = worst
  while failing - fitting > 1 {
    count = (fitting + failing) / 2
    best = best_fit(pulses[..count])
    if best.correction.worst_error(pulses[..count]) <= tolerance {
      fitting = count
    } else {
      proof worst_conflict(pulses[..count], best, tolerance)
      failing = count
      conflict = best.worst
    }
  }

  conflict
}

// Names the pulse at `at`, and gives the other two of its conflict.
fn miss(pulses: [Pulse], conflict: [Int; 3], at: Int, skipped: Size) -> Failure {
  [first, second, third] = conflict
  others = [if at == first { second } else { first }, if at == third { second } else { third }]
  Pulse { line, hub_time, reference_time } = pulses[at]
  Failure {
    reason: :pulse_misses,
    line,
    pulse: MissedPulse {
      number: skipped + at + 1,
      hub_time_us: hub_time,
      reference_time_us: reference_time,
    },
    conflicts_with: [
      conflicting(pulses, others[0], skipped),
      conflicting(pulses, others[1], skipped),
    ],
  }
}

fn conflicting(pulses: [Pulse], at: Int, skipped: Size) -> ConflictingPulse {
  Pulse { line, hub_time, reference_time } = pulses[at]
  ConflictingPulse {
    number: skipped + at + 1,
    hub_time_us: hub_time,
    reference_time_us: reference_time,
    line,
  }
}

// ## The best line

// `worst` has the positions, in order, of three pulses that no other line would bring closer.
data Fit { correction: Correction, worst: [Int; 3] }

// The best line runs down the middle of the narrowest band that holds every pulse. One side of that
// band lies along an edge of the pulses' convex hull. So this tries the edges from the shallowest
// to the steepest. The band narrows until the pulses that its two sides rest on pass each other.
fn best_fit(pulses: [Pulse]) -> Fit {
  require pulses.size >= 2
  proved require are_in_order(pulses)
  claim every at in result.worst { 0 <= at < pulses.size }
  claim is_narrowest(
    pulses,
    result.correction,
    pulses[result.worst[0]],
    pulses[result.worst[1]],
    pulses[result.worst[2]],
  )
  claim if advance(pulses) { result.correction.slope.rise > 0 }

  (lower, upper) = (hull(pulses, :lower), hull(pulses, :upper))
  var low = 0, high = upper.size - 1
  loop {
    invariant 0 <= low < lower.size and 0 <= high < upper.size and lower[low] < upper[high]
    invariant low < lower.size - 1 and high > 0

    // The edge that each side last passed is no steeper than the other side's next.
    invariant low == 0
      or is_no_steeper(
        pulses[lower[low - 1]],
        pulses[lower[low]],
        pulses[upper[high - 1]],
        pulses[upper[high]],
      )
    invariant high == upper.size - 1
      or is_no_steeper(
        pulses[upper[high]],
        pulses[upper[high + 1]],
        pulses[lower[low]],
        pulses[lower[low + 1]],
      )

    lower_edge = slope_between(pulses[lower[low]], pulses[lower[low + 1]])
    upper_edge = slope_between(pulses[upper[high - 1]], pulses[upper[high]])
    is_lower = lower_edge.is_less_than(upper_edge)
    slope = if is_lower { lower_edge } else { upper_edge }
    proof turn_band(pulses, lower, upper, low, high, is_lower, slope)
    if is_lower { low += 1 } else { high -= 1 }
    (below, above) = (lower[low], upper[high])
    if below >= above {
      worst = if is_lower {
        [lower[low - 1], above, below]
      } else {
        [above, below, upper[high + 1]]
      }

      return Fit {
        correction: Correction { slope, above: pulses[above], below: pulses[below] },
        worst,
      }
    }
  }
}

type Side = lower | upper

// Returns the positions of the corners on one side of the convex hull, from left to right.
fn hull(pulses: [Pulse], side: Side) -> List<Int> {
  proved require are_in_order(pulses) and pulses.size > 0
  claim is_hull(pulses, result, side)

  var corners = List<Int>()
  for at, pulse in pulses {
    // A pulse is only dropped if, whatever the slope, one that's kept is at least as low.
    invariant every slope: Slope, floor: Pulse {
      if corners_are_above(pulses, corners, side, slope, floor) {
        are_above(pulses[..at], side, slope, floor)
      }
    }

    invariant if at == 0 {
      corners.is_empty()
    } else {
      corners.first() == 0 and corners.last() == at - 1
    }

    while corners.size >= 2 {
      (previous, last) = (pulses[corners[corners.size - 2]], pulses[corners[corners.size - 1]])
      if is_corner(side, previous, last, pulse) { break }
      prove every slope: Slope {
        level(side, slope, last) >= min(level(side, slope, previous), level(side, slope, pulse))
      } by {
        bend_shapes_heights(slope, previous, last, pulse)
      }

      _ = corners.pop()
    }

    corners.push(at)
  }

  corners
}

fn is_corner(side: Side, previous: Pulse, pulse: Pulse, next: Pulse) -> Bool {
  claim result == turns(side, previous, pulse, next)

  (before, after) = (slope_between(previous, pulse), slope_between(pulse, next))
  if side == :lower { before.is_less_than(after) } else { after.is_less_than(before) }
}

fn slope_between(earlier: Pulse, later: Pulse) -> Slope {
  Slope {
    rise: later.reference_time - earlier.reference_time,
    run: later.hub_time - earlier.hub_time,
  }
}

fn Slope.is_less_than(self, other: Slope) -> Bool {
  i128(@rise) * other.run < i128(other.rise) * @run
}
