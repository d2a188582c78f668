// Says where a version's samples are. Each version stores only the samples of the dump that made
// it, and takes the rest from earlier versions, so a re-upload never rewrites anything.
part proofs/layout

import ./samples { Cover, Span, Time, is_in }

// In this span, the samples are those that were stored with `version`, which is 0 if no dump's span
// is here. A time that has none is filled by the first of the versions in `seams` that has one.
pub data Piece { span: Span, version: Int = 0, seams: List<Int> = [] }

pub fn Piece.newest(self) -> Int { @seams.last() else @version }

pub spec fn Piece.names(self, version: Int, seams: [Int]) -> Bool {
  @version == version and identical(@seams[..], seams)
}

spec fn Piece.is_inside(self, other: Piece) -> Bool {
  other.span.first <= @span.first and @span.last <= other.span.last
}

pub type Layout { pub readonly pieces: List<Piece> = [] }
  claim are_in_order(@pieces)

// Each piece ends before the next begins, so no time is in two of them.
pub spec fn are_in_order(pieces: [Piece]) -> Bool {
  every i in 0..pieces.size {
    every j in i + 1..pieces.size { pieces[i].span.last < pieces[j].span.first }
  }
}

pub spec fn have_time(pieces: [Piece], time: Int) -> Bool {
  any piece in pieces { piece.span.first <= time <= piece.span.last }
}

// Whether the pieces have every time in the window, and no other.
pub spec fn are_division_of(pieces: [Piece], window: Span) -> Bool {
  (every piece in pieces {
    window.first <= piece.span.first and piece.span.last <= window.last
  })
    and every time: Int {
      if window.has(time) { have_time(pieces, time) }
    }
}

// Of the covers from `start` up to `end`, the version of the latest whose span has this time, or
// else 0.
pub spec fn latest_at(covers: [Cover], start: Int, end: Int, time: Int) -> Int {
  claim result >= 0
  decreases end - start

  if end <= start or end < 1 or end > covers.size { return 0 }
  cover = covers[end - 1]
  if cover.span.has(time) { cover.version } else { latest_at(covers, start, end - 1, time) }
}

// The versions after that one whose seams have this time, in order.
pub spec fn seams_at(covers: [Cover], start: Int, end: Int, time: Int) -> [Int] {
  decreases end - start

  if end <= start or end < 1 or end > covers.size { return [] }
  cover = covers[end - 1]
  if cover.span.has(time) { return [] }
  earlier = seams_at(covers, start, end - 1, time)
  if is_in(cover.seam, time) { earlier + [cover.version] } else { earlier }
}

// Whether the piece names just those versions, for each of its times.
pub spec fn follows(piece: Piece, covers: [Cover], start: Int, end: Int) -> Bool {
  every time: Int {
    if piece.span.has(time) {
      piece.names(latest_at(covers, start, end, time), seams_at(covers, start, end, time))
    }
  }
}

pub const ends_per_stretch = 10_000

// Divides a window into stretches, in order, since a long series is too much to lay out at once.
// Each has at most `size` of the times at which a dump's span begins or ends.
pub fn stretches_of(covers: [Cover], window: Span, size: Size = ends_per_stretch) -> List<Span> {
  require size > 0

  var ends = List<Time>()
  for cover in covers {
    for time in [cover.span.first, cover.span.last] {
      if window.has(time) { ends.push(time) }
    }
  }

  ends.sort_by_int(time => time)
  ends.dedup()

  var stretches = List<Span>(), first = window.first
  for at in size..ends.size by size {
    stretches.push(Span { first, last: ends[at] - 1 })
    first = ends[at]
  }

  stretches + [Span { ..window, first }]
}

// Lays out a window of a series' version, given what its dumps cover, from the earliest.
pub fn Layout.of(covers: [Cover], window: Span) -> Layout {
  claim are_division_of(result.pieces, window)
  claim every piece in result.pieces { follows(piece, covers, 0, covers.size) }

  layout_between(covers, 0, covers.size, window)
}

// This works by halves, since adding one dump at a time takes quadratic time on a long history.
fn layout_between(covers: [Cover], start: Int, end: Int, window: Span) -> Layout {
  require 0 <= start <= end <= covers.size
  claim terminates
  decreases end - start
  claim are_division_of(result.pieces, window)
  claim every piece in result.pieces { follows(piece, covers, start, end) }

  if not covers[start..end].any(cover => cover.reaches(window)) {
    return Layout { pieces: [Piece { span: window }] }
  }

  if end - start == 1 { return layout_of_one(covers[start], window) }

  middle = start + (end - start) / 2
  prove every time: Int { is_joined(covers, start, middle, end, time) } by {
    joins_halves(covers, start, middle, end, time)
  }

  later = layout_between(covers, middle, end, window)
  if later.pieces.all(piece => piece.version > 0) { return later }
  layout_between(covers, start, middle, window).overlaid_by(later)
}

fn layout_of_one(cover: Cover, window: Span) -> Layout {
  claim are_division_of(result.pieces, window)
  claim every piece in result.pieces {
    every time: Int {
      if piece.span.has(time) {
        if cover.span.has(time) {
          piece.names(cover.version, [])
        } else if is_in(cover.seam, time) {
          piece.names(0, [cover.version])
        } else {
          piece.names(0, [])
        }
      }
    }
  }

  own = alone_in(window, Piece { span: cover.span, version: cover.version })
  seam = cover.seam else return own
  alone_in(window, Piece { span: seam, seams: [cover.version] }).overlaid_by(own)
}

// Lays out a window that has no samples but this piece's.
fn alone_in(window: Span, piece: Piece) -> Layout {
  claim are_division_of(result.pieces, window)
  claim every part in result.pieces {
    if part.span.overlaps(piece.span) {
      part.is_inside(piece) and part.names(piece.version, piece.seams)
    } else {
      part.names(0, [])
    }
  }

  if not piece.span.overlaps(window) { return Layout { pieces: [Piece { span: window }] } }

  span = piece.span.within(window)
  var pieces = List<Piece>()
  if window.first < span.first {
    pieces.push(Piece { span: Span { ..window, last: span.first - 1 } })
  }

  pieces.push(Piece { ..piece, span })
  if span.last < window.last {
    pieces.push(Piece { span: Span { ..window, first: span.last + 1 } })
  }

  Layout { pieces }
}

spec fn shows(piece: Piece, earlier: [Piece], later: [Piece]) -> Bool {
  any over in later {
    piece.is_inside(over)
      and if over.version > 0 {
        piece.names(over.version, over.seams)
      } else {
        is_taken_from(piece, earlier, over.seams)
      }
  }
}

spec fn is_taken_from(piece: Piece, pieces: [Piece], later_seams: [Int]) -> Bool {
  any whole in pieces {
    piece.is_inside(whole) and piece.names(whole.version, whole.seams + later_seams)
  }
}

// Returns `later`, with this layout wherever none of its dumps' spans is. Its seams come after this
// layout's samples there.
fn Layout.overlaid_by(self, later: Layout) -> Layout {
  claim every piece in result.pieces { shows(piece, @pieces, later.pieces) }
  claim every time: Int {
    if have_time(@pieces, time) and have_time(later.pieces, time) { have_time(result.pieces, time) }
  }

  var pieces = List<Piece>()
  for over in later.pieces {
    if over.version > 0 { pieces.push(over) } else { pieces.append(@within(over.span, over.seams)) }
  }

  Layout { pieces }
}

// Returns the parts of the pieces that are inside the window, in order, each with any `later_seams`
// after its own.
pub fn Layout.within(self, window: Span, later_seams: [Int] = []) -> List<Piece> {
  claim are_in_order(result)
  claim every piece in result {
    window.first <= piece.span.first and piece.span.last <= window.last
  }

  claim every piece in result { is_taken_from(piece, @pieces, later_seams) }
  claim every time: Int {
    if window.has(time) and have_time(@pieces, time) { have_time(result, time) }
  }

  start = @pieces.partition_point(piece => piece.span.last < window.first)
  end = @pieces.partition_point(piece => piece.span.first <= window.last)
  @pieces[start..end].map(piece => Piece {
    span: piece.span.within(window),
    version: piece.version,
    seams: piece.seams + later_seams,
  })
}
