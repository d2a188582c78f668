// Says where a version's samples are. Each version stores only the samples of the dump that made
// it, and takes the rest from earlier versions, so a re-upload never rewrites anything.
import ./samples { Cover, Span, max_time }

// In this span, the samples are those that were stored with this version.
pub data Piece { span: Span, version: Int }

pub type Layout { pub readonly pieces: List<Piece> = [] }
  claim are_in_order(@pieces)

// Each piece ends before the next begins, so no time is in two of them.
pub spec fn are_in_order(pieces: [Piece]) -> Bool {
  every i in 0..pieces.size {
    every j in i + 1..pieces.size { pieces[i].span.last < pieces[j].span.first }
  }
}

// Whether these pieces take the sample at `time` from those stored with `version`.
pub spec fn takes_from(pieces: [Piece], time: Int, version: Int) -> Bool {
  any piece in pieces {
    piece.version == version and piece.span.first <= time <= piece.span.last
  }
}

spec fn covers(pieces: [Piece], time: Int) -> Bool {
  any piece in pieces { piece.span.first <= time <= piece.span.last }
}

// Of the versions after `start` and up to `end`, the latest whose dump covers this time, or else 0.
pub spec fn latest_at(dumps: [Cover], start: Int, end: Int, time: Int) -> Int {
  claim result == 0 or start < result <= end
  decreases end - start

  if end <= start or end < 1 or end > dumps.size { return 0 }
  if dumps[end - 1].has(time) { end } else { latest_at(dumps, start, end - 1, time) }
}

// Returns the layout of a series' version, given what its dumps cover from version 1 up to it.
pub fn Layout.of(dumps: [Cover]) -> Layout {
  claim every time: Int, version: Int {
    takes_from(result.pieces, time, version)
      == (version > 0 and version == latest_at(dumps, 0, dumps.size, time))
  }

  if dumps.is_empty() { Layout {} } else { layout_between(dumps, 0, dumps.size) }
}

// Outside what the latest dump covers, its version has the same samples as the one before.
pub proof fn reupload_changes_only_its_span(dumps: [Cover], time: Int, version: Int) {
  require dumps.last() is some(reupload) and not reupload.has(time)
  claim takes_from(Layout.of(dumps).pieces, time, version)
    == takes_from(Layout.of(dumps[..dumps.size - 1]).pieces, time, version)
}

// This works by halves, since adding one dump at a time takes quadratic time on a long history.
fn layout_between(dumps: [Cover], start: Int, end: Int) -> Layout {
  require 0 <= start < end <= dumps.size
  claim terminates
  decreases end - start
  claim every time: Int, version: Int {
    takes_from(result.pieces, time, version)
      == (version > 0 and version == latest_at(dumps, start, end, time))
  }

  if end - start == 1 { return layout_of_one(dumps[start], end) }

  middle = start + (end - start) / 2
  (earlier, later) = (layout_between(dumps, start, middle), layout_between(dumps, middle, end))
  prove every time: Int {
    latest_at(dumps, start, end, time)
      == if latest_at(dumps, middle, end, time) > 0 {
        latest_at(dumps, middle, end, time)
      } else {
        latest_at(dumps, start, middle, time)
      }
  }

  prove every piece in later.pieces {
    every time: Int {
      if piece.span.first <= time <= piece.span.last {
        takes_from(later.pieces, time, piece.version)
      }
    }
  }

  prove every time: Int {
    covers(later.pieces, time)
      == takes_from(later.pieces, time, latest_at(dumps, middle, end, time))
  }

  earlier.overlaid_by(later)
}

fn layout_of_one(dump: Cover, version: Int) -> Layout {
  claim every time: Int, source: Int {
    takes_from(result.pieces, time, source) == (source == version and dump.has(time))
  }

  own = Layout { pieces: [Piece { span: dump.span, version }] }
  if dump.holes.is_empty() { return own }
  Layout { pieces: dump.holes.map(span => Piece { span, version }) }.overlaid_by(own)
}

spec fn shows(under: [Piece], over: [Piece], time: Int, version: Int) -> Bool {
  if covers(over, time) {
    takes_from(over, time, version)
  } else {
    takes_from(under, time, version)
  }
}

// Returns `later`, with its gaps filled from this layout.
fn Layout.overlaid_by(self, later: Layout) -> Layout {
  claim every time: Int, version: Int {
    takes_from(result.pieces, time, version) == shows(@pieces, later.pieces, time, version)
  }

  var merged = Layout {}, gap_start = 0
  for at, piece in later.pieces {
    invariant gap_start == if at == 0 { 0 } else { later.pieces[at - 1].span.last + 1 }
    invariant every done in merged.pieces { done.span.last < gap_start }
    invariant every time: Int, version: Int {
      takes_from(merged.pieces, time, version)
        == (time < gap_start and shows(@pieces, later.pieces, time, version))
    }

    if gap_start < piece.span.first {
      merged.extend(@within(Span { first: gap_start, last: piece.span.first - 1 }))
    }

    merged.extend([piece])
    gap_start = piece.span.last + 1
  }

  if gap_start <= max_time {
    merged.extend(@within(Span { first: gap_start, last: max_time }))
  }

  merged
}

fn Layout.extend(edit self, more: [Piece]) {
  proved require are_in_order(more)
  proved require every done in @pieces {
    every piece in more { done.span.last < piece.span.first }
  }

  claim @pieces == old @pieces + more
  claim every time: Int, version: Int {
    takes_from(@pieces, time, version)
      == (takes_from(old @pieces, time, version) or takes_from(more, time, version))
  }

  @pieces.extend(more)
}

// Returns the parts of the pieces that are inside the window, in order.
pub fn Layout.within(self, window: Span) -> List<Piece> {
  claim are_in_order(result)
  claim every piece in result {
    window.first <= piece.span.first and piece.span.last <= window.last
  }

  claim every time: Int, version: Int {
    takes_from(result, time, version) == (window.has(time) and takes_from(@pieces, time, version))
  }

  start = @pieces.partition_point(piece => piece.span.last < window.first)
  end = @pieces.partition_point(piece => piece.span.first <= window.last)
  @pieces[start..end].map(piece => {
    span = Span {
      first: max(piece.span.first, window.first),
      last: min(piece.span.last, window.last),
    }

    Piece { ..piece, span }
  })
}
