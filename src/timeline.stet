// Takes a dump's hub times to reference times, by a straight line for each segment of its pulses.
//
// Two segments' lines seldom agree at the pulse that they share. So from the pulse before that one,
// a bridge leads from the earlier line to the later, and time doesn't jump.
part proofs/timeline

import ./drift { Correction, Line, MaxDrift }
import ./failures { Failure }
import ./raw_dump { Pulse, are_in_order }
import ./resample { Interval }
import ./samples { Time }
import ./segments { Segment }

const max_segments = 1000

// A segment and its line. `start` is the hub time of its first pulse, and `bridge_start` that of
// the one before its last, where a bridge begins if another segment follows.
pub data Piece { segment: Segment, correction: Correction, start: Time, bridge_start: Time }

pub type Timeline { pub readonly pieces: List<Piece> }
  claim are_laid_out(@pieces) and run_forward(@pieces)

spec fn are_laid_out(pieces: [Piece]) -> Bool {
  pieces.size > 0 and every i in 0..pieces.size {
    pieces[i].start <= pieces[i].bridge_start
      and every j in i + 1..pieces.size { pieces[i].bridge_start < pieces[j].start }
  }
}

spec fn run_forward(pieces: [Piece]) -> Bool {
  (every piece in pieces { piece.correction.line().rise > 0 })
    and every at in 1..pieces.size { bridge(pieces[at - 1], pieces[at]).rise > 0 }
}

// The straight line through the corrected times of a shared pulse and the one before it.
spec fn bridge(earlier: Piece, later: Piece) -> Line {
  from = earlier.correction.line().at(earlier.bridge_start)
  (rise, run) = (later.correction.line().at(later.start) - from, later.start - earlier.bridge_start)
  Line { offset: run * from - rise * earlier.bridge_start, rise, run }
}

// The line that moves a hub time which falls in the piece at `at`.
spec fn line_in(pieces: [Piece], at: Int, hub_time: Int) -> Line {
  piece = pieces.get(at) else return Line { offset: 0, rise: 0, run: 0 }
  if pieces.get(at + 1) is some(next) and hub_time > piece.bridge_start {
    bridge(piece, next)
  } else {
    piece.correction.line()
  }
}

// The corrected time, to the nearest microsecond.
pub spec fn Timeline.at(self, hub_time: Int) -> Int {
  opaque
  at = @pieces.find_last_where(piece => piece.start <= hub_time) else 0
  line_in(@pieces, at, hub_time).at(hub_time)
}

// It's one straight line throughout.
pub spec fn Timeline.is_straight(self) -> Bool {
  @pieces.size == 1
    and every hub_time: Int { @at(hub_time) == @pieces[0].correction.line().at(hub_time) }
}

// A later hub time never gets an earlier corrected time.
pub proof fn keeps_order(timeline: Timeline, earlier: Int, later: Int) {
  require earlier <= later
  claim timeline.at(earlier) <= timeline.at(later)

  i = timeline.pieces.find_last_where(piece => piece.start <= earlier) else 0
  j = timeline.pieces.find_last_where(piece => piece.start <= later) else 0
  keeps_order_across(timeline.pieces, i, j, earlier, later)
}

// Returns the corrected time, which may be outside the range of a Time.
pub fn Timeline.apply(self, hub_time: Time) -> i128 {
  claim result == @at(hub_time)

  at = max(@pieces.partition_point(piece => piece.start <= hub_time) - 1, 0)
  piece = @pieces[at]
  if hub_time > piece.bridge_start and @pieces.get(at + 1) is some(next) {
    proof bridge_from_its_start(piece, next, hub_time)
    (from, to) = bridge_ends(piece, next)
    run = i128(next.start - piece.bridge_start)
    return from + (2 * (to - from) * (hub_time - piece.bridge_start) + run).floor_div(2 * run)
  }

  piece.correction.apply(hub_time)
}

fn bridge_ends(earlier: Piece, later: Piece) -> (i128, i128) {
  (earlier.correction.apply(earlier.bridge_start), later.correction.apply(later.start))
}

pub spec fn Timeline.drifts_within(self, limit: MaxDrift?) -> Bool {
  every piece in @pieces { piece.correction.line().drifts_within(limit) }
}

// A little jitter makes a short bridge steep, so only the segments' lines are held to the limit.
pub fn Timeline.check_drift(self, limit: MaxDrift) {
  claim if @drifts_within(limit) {
    succeeds
  } else {
    fails Failure { reason: :drift_too_large, .. }
  }

  for piece in @pieces { piece.correction.check_drift(limit) }
}

// The line whose drift is furthest from zero, or the earliest of those.
pub fn Timeline.most_drifting(self) -> Correction {
  var most = @pieces[0].correction
  for piece in @pieces {
    if piece.correction.drifts_more_than(most) { most = piece.correction }
  }

  most
}

// How far the furthest of these pulses is left from its reference time.
pub fn Timeline.worst_error(self, pulses: [Pulse]) -> i128 {
  claim every pulse in pulses {
    -result <= @at(pulse.hub_time) - pulse.reference_time <= result
  }

  claim result == 0
    or any pulse in pulses { result == (@at(pulse.hub_time) - pulse.reference_time).abs() }

  var worst = i128(0)
  for pulse in pulses {
    worst = max(worst, (@apply(pulse.hub_time) - pulse.reference_time).abs())
  }

  worst
}

// The piece has the hub times of its segment's pulses, and its line brings them all within the
// tolerance.
spec fn Piece.is_fitted_to(self, pulses: [Pulse], tolerance: Time) -> Bool {
  Segment { first, last } = @segment
  last < pulses.size
    and @start == pulses[first].hub_time
    and @bridge_start == pulses[last - 1].hub_time
    and every at in first..=last {
      -tolerance
        <= @correction.line().at(pulses[at].hub_time) - pulses[at].reference_time
        <= tolerance
    }
}

spec fn has_line(segment: Segment, pulses: [Pulse], tolerance: Time) -> Bool {
  any piece: Piece {
    piece.segment == segment and piece.is_fitted_to(pulses, tolerance)
  }
}

// The failure's three pulses are all in one segment, and a line fits each segment before that one.
spec fn is_first_miss(
  failure: Failure,
  parts: [Segment],
  pulses: [Pulse],
  tolerance: Time,
) -> Bool {
  any missed in parts {
    missed.last < pulses.size
      and drift.shows_conflict(failure, pulses[missed.first..=missed.last], tolerance, missed.first)
      and every segment in parts {
        segment.first >= missed.first or has_line(segment, pulses, tolerance)
      }
  }
}

// With no `length`, all the pulses make one segment.
pub fn fit(pulses: [Pulse], tolerance: Time, length: Interval?) -> Timeline {
  proved require are_in_order(pulses)
  claim if succeeds {
    every pulse in pulses {
      -tolerance <= result.at(pulse.hub_time) - pulse.reference_time <= tolerance
    }
  }

  claim if succeeds {
    result.pieces.map(piece => piece.segment) == segments.split(pulses, length)
      and every piece in result.pieces { piece.is_fitted_to(pulses, tolerance) }
  }

  claim if pulses.size >= 2 {
    (fails Failure { reason: :too_many_segments, .. })
      == (segments.split(pulses, length).size > 1000)
  }

  claim if fails Failure { reason: :pulse_misses, .. } {
    fails Failure(failure) and drift.shows_conflict(failure, pulses, tolerance, 0)
  }

  claim if fails Failure { reason: :pulse_misses, .. } {
    fails Failure(failure)
      and is_first_miss(failure, segments.split(pulses, length), pulses, tolerance)
  }

  // Once every segment has its line, only a line or a bridge that doesn't run forward is refused.
  claim if pulses.size >= 2 and segments.split(pulses, length).size <= 1000 {
    if fit_pieces(pulses, segments.split(pulses, length), tolerance) returns fitted {
      if run_forward(fitted) { succeeds } else { fails Failure { reason: :clock_reversed, .. } }
    } else {
      fails Failure { reason: :pulse_misses, .. }
    }
  }

  // One segment is corrected by just the line that's fitted to all the pulses.
  claim if succeeds and result.pieces.size == 1 {
    result.is_straight()
      and if drift.fit(pulses, tolerance) returns only { result.pieces[0].correction == only }
  }

  claim every line: Line {
    if pulses.size >= 2
        and segments.split(pulses, length).size == 1
        and drift.advance(pulses)
        and line.fits_all(pulses, tolerance) {
      succeeds
    }
  }

  if pulses.size < 2 { fail Failure { reason: :too_few_pulses } }
  parts = segments.split(pulses, length)
  if parts.size > max_segments { fail Failure { reason: :too_many_segments } }

  pieces = fit_pieces(pulses, parts, tolerance)
  prove every i in 0..pieces.size {
    pieces[i].segment == parts[i] and pieces[i].is_fitted_to(pulses, tolerance)
  }

  prove are_laid_out(pieces)
  for at, piece in pieces {
    if not piece.correction.runs_forward() { fail Failure { reason: :clock_reversed } }
    if at > 0 {
      (from, to) = bridge_ends(pieces[at - 1], piece)
      if to <= from { fail Failure { reason: :clock_reversed } }
    }
  }

  timeline = Timeline { pieces }
  proof keeps_pulses_close(timeline, parts, pulses, tolerance)
  timeline
}

fn fit_pieces(pulses: [Pulse], parts: [Segment], tolerance: Time) -> List<Piece> {
  proved require are_in_order(pulses) and segments.cover(parts, pulses)
  claim if succeeds {
    result.size == parts.size and every at, piece in result {
      piece.segment == parts[at] and piece.is_fitted_to(pulses, tolerance)
    }
  }

  claim succeeds or fails Failure { reason: :pulse_misses, .. }
  claim if fails {
    fails Failure(failure)
      and drift.shows_conflict(failure, pulses, tolerance, 0)
      and is_first_miss(failure, parts, pulses, tolerance)
  }

  claim if parts.size == 1 {
    if drift.fit(pulses, tolerance) returns only { succeeds and result[0].correction == only }
  }

  claim every line: Line {
    if parts.size == 1 and drift.advance(pulses) and line.fits_all(pulses, tolerance) {
      succeeds and result[0].correction.line().rise > 0
    }
  }

  prove if parts.size == 1 { pulses[parts[0].first..=parts[0].last] == pulses }
  parts.map(segment => fit_piece(pulses, segment, tolerance))
}

fn fit_piece(pulses: [Pulse], segment: Segment, tolerance: Time) -> Piece {
  proved require are_in_order(pulses) and segment.last < pulses.size
  claim if succeeds {
    result.segment == segment and result.is_fitted_to(pulses, tolerance)
  }

  claim succeeds or fails Failure { reason: :pulse_misses, .. }
  claim if fails {
    fails Failure(failure)
      and drift.shows_conflict(failure, pulses, tolerance, 0)
      and drift.shows_conflict(
        failure,
        pulses[segment.first..=segment.last],
        tolerance,
        segment.first,
      )
  }

  claim if drift.fit(pulses[segment.first..=segment.last], tolerance, segment.first) returns line {
    succeeds and result.correction == line
  }

  Segment { first, last } = segment
  Piece {
    segment,
    correction: drift.fit(pulses[first..=last], tolerance, skipped: first),
    start: pulses[first].hub_time,
    bridge_start: pulses[last - 1].hub_time,
  }
}
