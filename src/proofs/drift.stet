// Why no line fits a dump's pulses if the one that `best_fit` finds doesn't.
part of drift

// How far above the line through the origin a pulse is, multiplied by the slope's run.
spec fn height(slope: Slope, pulse: Pulse) -> Int {
  opaque
  slope.run * pulse.reference_time - slope.rise * pulse.hub_time
}

// The same, but upside down for the upper side, so that one argument does for both.
spec fn level(side: Side, slope: Slope, pulse: Pulse) -> Int {
  if side == :lower { height(slope, pulse) } else { -height(slope, pulse) }
}

// It's positive if the path through three pulses bends upward.
spec fn bend(a: Pulse, b: Pulse, c: Pulse) -> Int {
  opaque
  (c.reference_time - b.reference_time) * (b.hub_time - a.hub_time)
    - (b.reference_time - a.reference_time) * (c.hub_time - b.hub_time)
}

// Once these levels stop falling they never fall again, and they only stop rising if they fell.
spec fn is_valley(first: Int, second: Int, third: Int) -> Bool {
  not (first <= second and second > third) and not (first < second and second >= third)
}

proof fn bend_shapes_heights(slope: Slope, a: Pulse, b: Pulse, c: Pulse) {
  require a.hub_time < b.hub_time < c.hub_time
  claim if bend(a, b, c) >= 0 {
    is_valley(height(slope, a), height(slope, b), height(slope, c))
  }

  claim if bend(a, b, c) <= 0 {
    is_valley(-height(slope, a), -height(slope, b), -height(slope, c))
  }

  prove (b.hub_time - a.hub_time) * (height(slope, c) - height(slope, b))
      - (c.hub_time - b.hub_time) * (height(slope, b) - height(slope, a))
    == slope.run * bend(a, b, c)
}

spec fn are_above(pulses: [Pulse], side: Side, slope: Slope, floor: Pulse) -> Bool {
  every pulse in pulses { level(side, slope, floor) <= level(side, slope, pulse) }
}

spec fn corners_are_above(
  pulses: [Pulse],
  corners: [Int],
  side: Side,
  slope: Slope,
  floor: Pulse,
) -> Bool {
  every at in corners {
    0 <= at < pulses.size and level(side, slope, floor) <= level(side, slope, pulses[at])
  }
}

spec fn are_positions(pulses: [Pulse], corners: [Int]) -> Bool {
  (every at in corners { 0 <= at < pulses.size }) and every i in 0..corners.size {
    every j in i + 1..corners.size { corners[i] < corners[j] }
  }
}

spec fn is_convex(pulses: [Pulse], corners: [Int], side: Side) -> Bool {
  are_positions(pulses, corners) and every i in 1..corners.size - 1 {
    turns(side, pulses[corners[i - 1]], pulses[corners[i]], pulses[corners[i + 1]])
  }
}

spec fn turns(side: Side, a: Pulse, b: Pulse, c: Pulse) -> Bool {
  if side == :lower { bend(a, b, c) > 0 } else { bend(a, b, c) < 0 }
}

// The corners run from the first pulse to the last, and whatever the slope, no pulse is lower than
// all of them.
spec fn is_hull(pulses: [Pulse], corners: [Int], side: Side) -> Bool {
  is_convex(pulses, corners, side)
    and corners.first() == 0
    and corners.last() == pulses.size - 1
    and every slope: Slope, floor: Pulse {
      if corners_are_above(pulses, corners, side, slope, floor) {
        are_above(pulses, side, slope, floor)
      }
    }
}

proof fn corner_is_valley(pulses: [Pulse], corners: [Int], side: Side, slope: Slope, i: Int) {
  require are_in_order(pulses), is_convex(pulses, corners, side), 0 < i < corners.size - 1
  claim is_valley(
    level(side, slope, pulses[corners[i - 1]]),
    level(side, slope, pulses[corners[i]]),
    level(side, slope, pulses[corners[i + 1]]),
  )

  bend_shapes_heights(slope, pulses[corners[i - 1]], pulses[corners[i]], pulses[corners[i + 1]])
}

// A corner that's no higher than those beside it is the lowest of all.
proof fn lowest_corner(pulses: [Pulse], corners: [Int], side: Side, slope: Slope, i: Int) {
  require are_in_order(pulses), is_convex(pulses, corners, side), 0 <= i < corners.size
  require i == 0
    or level(side, slope, pulses[corners[i]]) <= level(side, slope, pulses[corners[i - 1]])
  require i == corners.size - 1
    or level(side, slope, pulses[corners[i]]) <= level(side, slope, pulses[corners[i + 1]])
  claim corners_are_above(pulses, corners, side, slope, pulses[corners[i]])

  levels = corners.map(at => level(side, slope, pulses[at]))
  prove every j in 1..levels.size - 1 { is_valley(levels[j - 1], levels[j], levels[j + 1]) } by {
    corner_is_valley(pulses, corners, side, slope, j)
  }

  prove every j in 0..levels.size { levels[i] <= levels[j] } by { bottom_of_valley(levels, i, j) }
}

proof fn bottom_of_valley(levels: [Int], i: Int, j: Int) {
  require 0 <= i < levels.size, 0 <= j < levels.size
  require every k in 1..levels.size - 1 { is_valley(levels[k - 1], levels[k], levels[k + 1]) }
  require i == 0 or levels[i] <= levels[i - 1]
  require i == levels.size - 1 or levels[i] <= levels[i + 1]
  claim levels[i] <= levels[j]
  claim if j > i { levels[j - 1] <= levels[j] }
  claim if j < i { levels[j + 1] <= levels[j] }
  decreases if j > i { j - i } else { i - j }

  if j > i + 1 { bottom_of_valley(levels, i, j - 1) }
  if j < i - 1 { bottom_of_valley(levels, i, j + 1) }
}

// Whether the slope from `a` to `b` is at most that from `c` to `d`.
spec fn is_no_steeper(a: Pulse, b: Pulse, c: Pulse, d: Pulse) -> Bool {
  (b.reference_time - a.reference_time) * (d.hub_time - c.hub_time)
    <= (d.reference_time - c.reference_time) * (b.hub_time - a.hub_time)
}

spec fn joins(slope: Slope, a: Pulse, b: Pulse) -> Bool {
  slope.rise == b.reference_time - a.reference_time and slope.run == b.hub_time - a.hub_time
}

proof fn compare_by_heights(slope: Slope, a: Pulse, b: Pulse, c: Pulse, d: Pulse) {
  require joins(slope, a, b)
  claim height(slope, a) == height(slope, b)
  claim is_no_steeper(a, b, c, d) == (height(slope, c) <= height(slope, d))
  claim is_no_steeper(c, d, a, b) == (height(slope, c) >= height(slope, d))
}

// One step of `best_fit`, which turns the band to the shallower of its sides' next edges. All the
// pulses are then still in it.
proof fn turn_band(
  pulses: [Pulse],
  lower: [Int],
  upper: [Int],
  low: Int,
  high: Int,
  is_lower: Bool,
  slope: Slope,
) {
  require are_in_order(pulses), is_hull(pulses, lower, :lower), is_hull(pulses, upper, :upper)
  require 0 <= low < lower.size - 1, 0 < high < upper.size

  spec (l0, l1, u0, u1) =
    (pulses[lower[low]], pulses[lower[low + 1]], pulses[upper[high - 1]], pulses[upper[high]])

  require low == 0 or is_no_steeper(pulses[lower[low - 1]], l0, u0, u1)
  require high == upper.size - 1 or is_no_steeper(u1, pulses[upper[high + 1]], l0, l1)
  require if is_lower {
    joins(slope, l0, l1) and is_no_steeper(l0, l1, u0, u1)
  } else {
    joins(slope, u0, u1) and is_no_steeper(u0, u1, l0, l1)
  }

  claim if is_lower {
    height(slope, l0) == height(slope, l1)
  } else {
    height(slope, u0) == height(slope, u1)
  }

  claim are_above(pulses, :lower, slope, l0) and are_above(pulses, :upper, slope, u1)
  claim if is_lower and low + 2 < lower.size and high + 1 < upper.size {
    is_no_steeper(u1, pulses[upper[high + 1]], l1, pulses[lower[low + 2]])
  }

  claim if not is_lower and high >= 2 and low > 0 {
    is_no_steeper(pulses[lower[low - 1]], l0, pulses[upper[high - 2]], u0)
  }

  (a, b) = if is_lower { (l0, l1) } else { (u0, u1) }
  compare_by_heights(slope, a, b, l0, l1)
  if low > 0 { corner_is_valley(pulses, lower, :lower, slope, low) }

  if high + 1 < upper.size { corner_is_valley(pulses, upper, :upper, slope, high) }

  lowest_corner(pulses, lower, :lower, slope, low)
  lowest_corner(pulses, upper, :upper, slope, high)
  if is_lower and low + 2 < lower.size and high + 1 < upper.size {
    is_between(slope, u1, pulses[upper[high + 1]], l1, pulses[lower[low + 2]])
  }

  if not is_lower and high >= 2 and low > 0 {
    is_between(slope, pulses[lower[low - 1]], l0, pulses[upper[high - 2]], u0)
  }
}

// An edge that falls against a slope is no steeper than one that rises against it.
proof fn is_between(slope: Slope, a: Pulse, b: Pulse, c: Pulse, d: Pulse) {
  require a.hub_time < b.hub_time, c.hub_time < d.hub_time
  require height(slope, a) >= height(slope, b), height(slope, c) <= height(slope, d)
  claim is_no_steeper(a, b, c, d)

  prove (b.hub_time - a.hub_time) * (height(slope, d) - height(slope, c))
      - (d.hub_time - c.hub_time) * (height(slope, b) - height(slope, a))
    == slope.run * (
      (d.reference_time - c.reference_time) * (b.hub_time - a.hub_time)
        - (b.reference_time - a.reference_time) * (d.hub_time - c.hub_time)
    )
}

// Every pulse is between the lines through `below` and `above`. The first and last of the three
// are on one of those lines, and the one between them is on the other.
spec fn is_narrowest(
  pulses: [Pulse],
  correction: Correction,
  a: Pulse,
  b: Pulse,
  c: Pulse,
) -> Bool {
  Correction { slope, above, below } = correction
  are_above(pulses, :lower, slope, below)
    and are_above(pulses, :upper, slope, above)
    and a.hub_time <= b.hub_time <= c.hub_time
    and height(slope, a) == height(slope, c)
    and ((height(slope, a) == height(slope, below) and height(slope, b) == height(slope, above))
      or (height(slope, a) == height(slope, above) and height(slope, b) == height(slope, below)))
}

// A line that fits two pulses on one side of a band, and one between them on the other, shows that
// the band is narrow.
proof fn line_bounds_band(line: Line, slope: Slope, a: Pulse, b: Pulse, c: Pulse, tolerance: Time) {
  require a.hub_time <= b.hub_time <= c.hub_time, height(slope, a) == height(slope, c)
  require line.fits(a, tolerance), line.fits(b, tolerance), line.fits(c, tolerance)
  claim height(slope, b) - height(slope, a) < (2 * tolerance + 1) * slope.run
  claim height(slope, a) - height(slope, b) < (2 * tolerance + 1) * slope.run

  (tilt, width, limit) = (
    slope.run * line.rise - line.run * slope.rise,
    height(slope, b) - height(slope, a),
    (2 * tolerance + 1) * line.run,
  )
  prove slope.run * (line.error(b) - line.error(a))
    == tilt * (b.hub_time - a.hub_time) - line.run * width
  prove slope.run * (line.error(b) - line.error(c))
    == tilt * (b.hub_time - c.hub_time) - line.run * width
  prove -slope.run * limit < slope.run * (line.error(b) - line.error(a)) < slope.run * limit
  prove -slope.run * limit < slope.run * (line.error(b) - line.error(c)) < slope.run * limit
  prove -slope.run * limit < line.run * width < slope.run * limit by { cases tilt >= 0 }
}

proof fn narrowest_fits_if_any_does(
  pulses: [Pulse],
  correction: Correction,
  worst: [Int; 3],
  line: Line,
  tolerance: Time,
) {
  require every at in worst { 0 <= at < pulses.size }
  require is_narrowest(pulses, correction, pulses[worst[0]], pulses[worst[1]], pulses[worst[2]])
  require every at in worst { line.fits(pulses[at], tolerance) }
  claim correction.line().fits_all(pulses, tolerance)

  line_bounds_band(
    line,
    correction.slope,
    pulses[worst[0]],
    pulses[worst[1]],
    pulses[worst[2]],
    tolerance,
  )
}

// These are the positions, in order, of three pulses that no line fits.
spec fn is_conflict(pulses: [Pulse], at: [Int; 3], tolerance: Time) -> Bool {
  0 <= at[0] < at[1] < at[2] < pulses.size
    and no_line_fits(pulses[at[0]], pulses[at[1]], pulses[at[2]], tolerance)
}

// If the best line leaves any pulse too far away, then its three worst conflict by themselves.
proof fn worst_conflict(pulses: [Pulse], best: Fit, tolerance: Time) {
  require are_in_order(pulses), every at in best.worst { 0 <= at < pulses.size }

  spec (a, b, c) = (pulses[best.worst[0]], pulses[best.worst[1]], pulses[best.worst[2]])

  require is_narrowest(pulses, best.correction, a, b, c)
  require any pulse in pulses {
    (best.correction.line().at(pulse.hub_time) - pulse.reference_time).abs() > tolerance
  }

  claim is_conflict(pulses, best.worst, tolerance)

  prove every pulse in pulses {
    if best.correction.line().fits(pulse, tolerance) {
      pulse.is_within(tolerance, best.correction.line().at(pulse.hub_time))
    }
  } by {
    fitting_is_rounding(best.correction.line(), pulse, tolerance)
  }

  prove every line: Line {
    if line.fits(a, tolerance) and line.fits(b, tolerance) and line.fits(c, tolerance) {
      best.correction.line().fits_all(pulses, tolerance)
    }
  } by {
    narrowest_fits_if_any_does(pulses, best.correction, best.worst, line, tolerance)
  }
}
