// Fits a hub's drift to its sync pulses, as a straight line from hub time to reference time.
//
// The line is the one whose worst error is smallest. Least squares would sometimes leave a pulse
// outside the tolerance when another line keeps them all inside. The arithmetic is exact, since a
// float can't hold a fraction of a microsecond at today's dates.
import ./failures { Failure, MissedPulse }
import ./raw_dump { Pulse }
import ./samples { Time, max_time }

type Run = Int where 1 <= it <= max_time
type Rise = Int where -max_time <= it <= max_time

// `rise` microseconds of reference time for every `run` on the hub's clock.
data Slope { rise: Rise, run: Run }

// The line that has this slope, and lies halfway between the pulses `above` and `below`.
pub type Correction { slope: Slope, above: Pulse, below: Pulse }

// Returns the reference time, to the nearest microsecond. It may be outside the range of a Time.
pub fn Correction.apply(self, hub_time: Time) -> i128 {
  (rise, run) = (i128(@slope.rise), i128(@slope.run))
  by_above = run * @above.reference_time + rise * (hub_time - @above.hub_time)
  by_below = run * @below.reference_time + rise * (hub_time - @below.hub_time)
  (by_above + by_below + run).floor_div(2 * run)
}

// How many microseconds the hub's clock gains in each second of reference time.
pub fn Correction.drift_ppm(self) -> F64 { F64(@slope.run - @slope.rise) * 1e6 / F64(@slope.rise) }

// How far the correction leaves the furthest of these pulses from its reference time.
pub fn Correction.worst_error(self, pulses: [Pulse]) -> i128 {
  claim every pulse in pulses {
    -result <= @apply(pulse.hub_time) - pulse.reference_time <= result
  }

  var worst = i128(0)
  for pulse in pulses {
    worst = max(worst, (@apply(pulse.hub_time) - pulse.reference_time).abs())
  }

  worst
}

// The pulses' hub times must strictly increase.
pub fn fit(pulses: [Pulse], tolerance: Time) -> Correction {
  claim if succeeds {
    every pulse in pulses {
      -tolerance <= result.apply(pulse.hub_time) - pulse.reference_time <= tolerance
    }
  }

  if pulses.size < 2 { fail Failure { reason: :too_few_pulses } }

  best = best_fit(pulses)
  if best.correction.worst_error(pulses) > tolerance {
    at = lone_outlier(pulses, tolerance, best.worst) else first_break(pulses, tolerance)
    Pulse { line, hub_time, reference_time } = pulses[at]
    pulse = MissedPulse { number: at + 1, hub_time_us: hub_time, reference_time_us: reference_time }
    fail Failure { reason: :pulse_misses, line, pulse }
  }

  if best.correction.slope.rise <= 0 { fail Failure { reason: :clock_reversed } }
  best.correction
}

// ## Naming the pulse that misses
// One bad pulse pulls the best line away from all the good ones, so the first pulse that's far from
// that line is seldom the one to repair.

fn least_tolerance(pulses: [Pulse]) -> i128 { best_fit(pulses).correction.worst_error(pulses) }

// Returns the position of a pulse without which all the others fit. If there are several, it's the
// one whose absence leaves the closest fit, and then the latest.
fn lone_outlier(pulses: [Pulse], tolerance: Time, suspects: [Int]) -> Int? {
  trials = suspects.map(at => (least_tolerance(pulses[..at] + pulses[at + 1..]), at))
  (needed, outlier) = try trials.min_by(((needed, at)) => (needed, -at))
  if needed <= tolerance { outlier } else { none }
}

// Returns the position of the first pulse that doesn't fit with those before it.
fn first_break(pulses: [Pulse], tolerance: Time) -> Int {
  var fitting = 2, failing = pulses.size
  while failing - fitting > 1 {
    count = (fitting + failing) / 2
    if least_tolerance(pulses[..count]) <= tolerance { fitting = count } else { failing = count }
  }

  failing - 1
}

// ## The best line

// `worst` has the positions of three pulses that no other line would bring closer.
data Fit { correction: Correction, worst: [Int; 3] }

// The best line runs down the middle of the narrowest band that holds every pulse. One side of that
// band lies along an edge of the pulses' convex hull. So this tries the edges from the shallowest
// to the steepest. The band narrows until the pulses that its two sides rest on pass each other.
fn best_fit(pulses: [Pulse]) -> Fit {
  require pulses.size >= 2

  lower = hull(pulses, (first, second) => first.is_less_than(second))
  upper = hull(pulses, (first, second) => second.is_less_than(first))
  var low = 0, high = upper.size - 1
  loop {
    lower_edge = slope_between(pulses[lower[low]], pulses[lower[low + 1]])
    upper_edge = slope_between(pulses[upper[high - 1]], pulses[upper[high]])
    is_lower = lower_edge.is_less_than(upper_edge)
    passed = if is_lower { lower[low] } else { upper[high] }
    if is_lower { low += 1 } else { high -= 1 }
    if lower[low] >= upper[high] {
      slope = if is_lower { lower_edge } else { upper_edge }
      correction = Correction { slope, above: pulses[upper[high]], below: pulses[lower[low]] }
      return Fit { correction, worst: [passed, lower[low], upper[high]] }
    }
  }
}

// Returns the positions of the corners on one side of the convex hull, from left to right.
fn hull(pulses: [Pulse], is_corner: fn(Slope, Slope) -> Bool) -> List<Int> {
  var corners = List<Int>()
  for at, pulse in pulses {
    while corners.size >= 2 {
      (previous, last) = (pulses[corners[corners.size - 2]], pulses[corners[corners.size - 1]])
      if is_corner(slope_between(previous, last), slope_between(last, pulse)) { break }
      _ = corners.pop()
    }

    corners.push(at)
  }

  corners
}

fn slope_between(earlier: Pulse, later: Pulse) -> Slope {
  Slope {
    rise: later.reference_time - earlier.reference_time,
    run: later.hub_time - earlier.hub_time,
  }
}

fn Slope.is_less_than(self, other: Slope) -> Bool {
  i128(@rise) * other.run < i128(other.rise) * @run
}
