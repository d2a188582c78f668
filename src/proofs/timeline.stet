// Why a timeline never goes back, and leaves no pulse outside the tolerance.
part of timeline

spec fn falls_in(pieces: [Piece], at: Int, hub_time: Int) -> Bool {
  0 <= at < pieces.size
    and (at == 0 or pieces[at].start <= hub_time)
    and (at == pieces.size - 1 or hub_time < pieces[at + 1].start)
}

spec fn time_in(pieces: [Piece], at: Int, hub_time: Int) -> Int {
  line_in(pieces, at, hub_time).at(hub_time)
}

proof fn bridge_from_its_start(earlier: Piece, later: Piece, hub_time: Int) {
  require earlier.bridge_start < later.start

  spec line = bridge(earlier, later)
  spec from = earlier.correction.line().at(earlier.bridge_start)

  claim line.at(hub_time)
    == from + (2 * line.rise * (hub_time - earlier.bridge_start) + line.run).floor_div(2 * line.run)

  drift.at_from_point(line, earlier.bridge_start, from, hub_time)
}

proof fn bridge_meets_both_lines(earlier: Piece, later: Piece) {
  require earlier.bridge_start < later.start

  spec line = bridge(earlier, later)

  claim line.at(earlier.bridge_start) == earlier.correction.line().at(earlier.bridge_start)
  claim line.at(later.start) == later.correction.line().at(later.start)

  drift.passes_through(
    line,
    earlier.bridge_start,
    earlier.correction.line().at(earlier.bridge_start),
  )
  drift.passes_through(line, later.start, later.correction.line().at(later.start))
}

proof fn keeps_order_in_piece(pieces: [Piece], at: Int, earlier: Int, later: Int) {
  require are_laid_out(pieces), run_forward(pieces), 0 <= at < pieces.size, earlier <= later
  claim time_in(pieces, at, earlier) <= time_in(pieces, at, later)

  piece = pieces[at]
  drift.keeps_order(piece.correction.line(), earlier, later)
  if pieces.get(at + 1) is some(next) and later > piece.bridge_start {
    bridge_meets_both_lines(piece, next)
    drift.keeps_order(bridge(piece, next), max(earlier, piece.bridge_start), later)
    drift.keeps_order(piece.correction.line(), min(earlier, piece.bridge_start), piece.bridge_start)
  }
}

// Each line runs forward, and meets the next.
proof fn keeps_order_across(pieces: [Piece], i: Int, j: Int, earlier: Int, later: Int) {
  require are_laid_out(pieces), run_forward(pieces), earlier <= later
  require falls_in(pieces, i, earlier), falls_in(pieces, j, later)
  claim time_in(pieces, i, earlier) <= time_in(pieces, j, later)
  decreases pieces.size - i

  if i < j {
    shared = pieces[i + 1].start
    keeps_order_in_piece(pieces, i, earlier, shared)
    bridge_meets_both_lines(pieces[i], pieces[i + 1])
    keeps_order_across(pieces, i + 1, j, shared, later)
  } else {
    keeps_order_in_piece(pieces, i, earlier, later)
  }
}

// No pulse is inside a bridge, so each is moved by the line of a segment that it's in.
proof fn keeps_pulses_close(
  timeline: Timeline,
  parts: [Segment],
  pulses: [Pulse],
  tolerance: Time,
) {
  spec pieces = timeline.pieces

  require are_in_order(pulses), segments.cover(parts, pulses), pieces.size == parts.size
  require every at, piece in pieces {
    piece.segment == parts[at] and piece.is_fitted_to(pulses, tolerance)
  }

  claim every pulse in pulses {
    -tolerance <= timeline.at(pulse.hub_time) - pulse.reference_time <= tolerance
  }

  prove every i in 0..pulses.size {
    -tolerance <= timeline.at(pulses[i].hub_time) - pulses[i].reference_time <= tolerance
  } by {
    // A shared pulse belongs to the later of its segments.
    at = parts.find_last_where(segment => segment.first <= i) else 0
    prove line_in(pieces, at, pulses[i].hub_time) == pieces[at].correction.line()
  }
}
