// Says where a version's samples are. Each version stores only the samples of the dump that made
// it, and takes the rest from earlier versions, so a re-upload never rewrites anything.
import ./samples { Span }

// In this span, the samples are those that were stored with this version.
pub data Piece { span: Span, version: Int }

// The pieces are in order of time, and don't overlap.
pub type Layout { pub readonly pieces: List<Piece> = [] }

// Returns the layout of a series' version, given the spans of its dumps from version 1 up to it.
pub fn Layout.of(spans: [Span]) -> Layout {
  var layout = Layout {}
  for at, span in spans { layout.overlay(Piece { span, version: at + 1 }) }
  layout
}

fn Layout.overlay(edit self, new: Piece) {
  (start, end) = @overlapping(new.span)
  var replacement = List<Piece>()
  if start < end and @pieces[start].span.first < new.span.first {
    cut = @pieces[start]
    replacement.push(Piece { ..cut, span: Span { ..cut.span, last: new.span.first - 1 } })
  }

  replacement.push(new)
  if start < end and @pieces[end - 1].span.last > new.span.last {
    cut = @pieces[end - 1]
    replacement.push(Piece { ..cut, span: Span { ..cut.span, first: new.span.last + 1 } })
  }

  @pieces.remove_range(start, end)
  for at, piece in replacement { @pieces.insert(start + at, piece) }
}

// Returns the parts of the pieces that are inside the window, in order.
pub fn Layout.within(self, window: Span) -> List<Piece> {
  (start, end) = @overlapping(window)
  @pieces[start..end].map(piece => {
    span = Span {
      first: max(piece.span.first, window.first),
      last: min(piece.span.last, window.last),
    }

    Piece { ..piece, span }
  })
}

// Returns the range of the pieces that share a time with the span.
fn Layout.overlapping(self, span: Span) -> (Int, Int) {
  start = @pieces.partition_point(piece => piece.span.last < span.first)
  end = @pieces.partition_point(piece => piece.span.first <= span.last)
  (start, end)
}
