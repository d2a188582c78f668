// Says where a version's samples are. Each version stores only the samples of the dump that made
// it, and takes the rest from earlier versions, so a re-upload never rewrites anything.
import ./samples { Span }

// In this span, the samples are those that were stored with this version.
pub data Piece { span: Span, version: Int }

pub type Layout { pub readonly pieces: List<Piece> = [] }
  claim are_in_order(@pieces)

// Each piece ends before the next begins, so no time is in two of them.
spec fn are_in_order(pieces: [Piece]) -> Bool {
  every i in 0..pieces.size {
    every j in i + 1..pieces.size { pieces[i].span.last < pieces[j].span.first }
  }
}

// Whether these pieces take the sample at `time` from those stored with `version`.
spec fn takes_from(pieces: [Piece], time: Int, version: Int) -> Bool {
  any piece in pieces {
    piece.version == version and piece.span.first <= time <= piece.span.last
  }
}

// The latest version whose dump covers this time, or 0 if none does.
spec fn latest_at(spans: [Span], time: Int) -> Int {
  last = spans.last() else return 0
  if last.first <= time <= last.last {
    spans.size
  } else {
    latest_at(spans[..spans.size - 1], time)
  }
}

// Returns the layout of a series' version, given the spans of its dumps from version 1 up to it.
pub fn Layout.of(spans: [Span]) -> Layout {
  claim every time: Int, version: Int {
    takes_from(result.pieces, time, version) == (version > 0 and version == latest_at(spans, time))
  }

  var layout = Layout {}
  for at, span in spans {
    invariant every time: Int, version: Int {
      takes_from(layout.pieces, time, version)
        == (version > 0 and version == latest_at(spans[..at], time))
    }

    layout.overlay(Piece { span, version: at + 1 })
  }

  layout
}

// Outside the span of the latest dump, its version has the same samples as the one before.
pub proof fn reupload_changes_only_its_span(spans: [Span], time: Int, version: Int) {
  require spans.last() is some(reupload) and not reupload.has(time)
  claim takes_from(Layout.of(spans).pieces, time, version)
    == takes_from(Layout.of(spans[..spans.size - 1]).pieces, time, version)
}

fn Layout.overlay(edit self, new: Piece) {
  claim every time: Int, version: Int {
    takes_from(@pieces, time, version)
      == if new.span.has(time) {
        version == new.version
      } else {
        takes_from(old @pieces, time, version)
      }
  }

  @split_before(new.span.first)
  @split_before(new.span.last + 1)
  (start, end) = @overlapping(new.span)
  spec split = @pieces
  @pieces.remove_range(start, end)
  @pieces.insert(start, new)
  prove every i in 0..start { @pieces[i] == split[i] }
  prove every i in end..split.size { @pieces[i - end + start + 1] == split[i] }
  prove @pieces[start] == new
}

spec fn has_break_before(pieces: [Piece], time: Int) -> Bool {
  every piece in pieces { not (piece.span.first < time <= piece.span.last) }
}

// If a piece has both this time and the one before it, makes it two pieces.
fn Layout.split_before(edit self, boundary: Int) {
  claim has_break_before(@pieces, boundary)
  claim every time: Int {
    if has_break_before(old @pieces, time) { has_break_before(@pieces, time) }
  }

  claim every time: Int, version: Int {
    takes_from(@pieces, time, version) == takes_from(old @pieces, time, version)
  }

  at = @pieces.partition_point(piece => piece.span.last < boundary)
  if at == @pieces.size or @pieces[at].span.first >= boundary { return }

  Piece { span, version } = @pieces[at]
  spec whole = @pieces
  @pieces[at] = Piece { span: Span { ..span, last: boundary - 1 }, version }
  @pieces.insert(at + 1, Piece { span: Span { ..span, first: boundary }, version })
  prove every i in 0..at { @pieces[i] == whole[i] }
  prove every i in at + 1..whole.size { @pieces[i + 1] == whole[i] }
  prove @pieces[at].version == version and @pieces[at + 1].version == version
}

// Returns the parts of the pieces that are inside the window, in order.
pub fn Layout.within(self, window: Span) -> List<Piece> {
  claim are_in_order(result)
  claim every time: Int, version: Int {
    takes_from(result, time, version) == (window.has(time) and takes_from(@pieces, time, version))
  }

  (start, end) = @overlapping(window)
  @pieces[start..end].map(piece => {
    span = Span {
      first: max(piece.span.first, window.first),
      last: min(piece.span.last, window.last),
    }

    Piece { ..piece, span }
  })
}

// Returns the range of the pieces that share a time with the span.
fn Layout.overlapping(self, span: Span) -> (Int, Int) {
  claim 0 <= result.0 <= result.1 <= @pieces.size
  claim every i in 0..@pieces.size {
    (i < result.0) == (@pieces[i].span.last < span.first)
      and (i >= result.1) == (@pieces[i].span.first > span.last)
  }

  start = @pieces.partition_point(piece => piece.span.last < span.first)
  end = @pieces.partition_point(piece => piece.span.first <= span.last)
  (start, end)
}
