// Why a timeline never goes back, and leaves no pulse outside the tolerance.
part of timeline

spec fn falls_in(legs: [Leg], at: Int, hub_time: Int) -> Bool {
  0 <= at < legs.size
    and (at == 0 or legs[at].start <= hub_time)
    and (at == legs.size - 1 or hub_time < legs[at + 1].start)
}

spec fn time_in(legs: [Leg], at: Int, hub_time: Int) -> Int {
  line_in(legs, at, hub_time).at(hub_time)
}

proof fn bridge_from_its_start(earlier: Leg, later: Leg, hub_time: Int) {
  require earlier.bridge_start < later.start

  spec line = bridge(earlier, later)
  spec from = earlier.correction.line().at(earlier.bridge_start)

  claim line.at(hub_time)
    == from + (2 * line.rise * (hub_time - earlier.bridge_start) + line.run).floor_div(2 * line.run)

  drift.at_from_point(line, earlier.bridge_start, from, hub_time)
}

proof fn bridge_meets_both_lines(earlier: Leg, later: Leg) {
  require earlier.bridge_start < later.start

  spec line = bridge(earlier, later)

  claim line.at(earlier.bridge_start) == earlier.correction.line().at(earlier.bridge_start)
  claim line.at(later.start) == later.correction.line().at(later.start)

  drift.passes_through(
    line,
    earlier.bridge_start,
    earlier.correction.line().at(earlier.bridge_start),
  )
  drift.passes_through(line, later.start, later.correction.line().at(later.start))
}

proof fn keeps_order_in_leg(legs: [Leg], at: Int, earlier: Int, later: Int) {
  require are_consecutive(legs), run_forward(legs), 0 <= at < legs.size, earlier <= later
  claim time_in(legs, at, earlier) <= time_in(legs, at, later)

  leg = legs[at]
  drift.keeps_order(leg.correction.line(), earlier, later)
  if legs.get(at + 1) is some(next) and later > leg.bridge_start {
    bridge_meets_both_lines(leg, next)
    drift.keeps_order(bridge(leg, next), max(earlier, leg.bridge_start), later)
    drift.keeps_order(leg.correction.line(), min(earlier, leg.bridge_start), leg.bridge_start)
  }
}

// Each line runs forward, and meets the next.
proof fn keeps_order_across(legs: [Leg], i: Int, j: Int, earlier: Int, later: Int) {
  require are_consecutive(legs), run_forward(legs), earlier <= later
  require falls_in(legs, i, earlier), falls_in(legs, j, later)
  claim time_in(legs, i, earlier) <= time_in(legs, j, later)
  decreases legs.size - i

  if i < j {
    shared = legs[i + 1].start
    keeps_order_in_leg(legs, i, earlier, shared)
    bridge_meets_both_lines(legs[i], legs[i + 1])
    keeps_order_across(legs, i + 1, j, shared, later)
  } else {
    keeps_order_in_leg(legs, i, earlier, later)
  }
}

// No pulse is inside a bridge, so each is moved by the line of a segment that it's in.
proof fn keeps_pulses_close(
  timeline: Timeline,
  parts: [Segment],
  pulses: [Pulse],
  tolerance: Time,
) {
  spec legs = timeline.legs

  require are_in_order(pulses), segments.are_division_of(parts, pulses), legs.size == parts.size
  require every at, leg in legs {
    leg.segment == parts[at] and leg.is_fitted_to(pulses, tolerance)
  }

  claim every pulse in pulses { pulse.is_within(tolerance, timeline.at(pulse.hub_time)) }

  // A shared pulse belongs to the later of its segments.
  prove every i in 0..pulses.size {
    pulses[i].is_within(tolerance, timeline.at(pulses[i].hub_time))
  } by {
    at = parts.find_last_where(segment => segment.first <= i) else 0
    prove line_in(legs, at, pulses[i].hub_time) == legs[at].correction.line()
  }
}
