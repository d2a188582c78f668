import ./samples { max_time }

fn piece(first: Int, last: Int, version: Int) -> Piece {
  Piece { span: Span { first, last }, version }
}

test "a dump inside an earlier one splits it" {
  layout = Layout.of([Span { first: 0, last: max_time }, Span { first: 10, last: 20 }])
  expect layout.pieces == [piece(0, 9, 1), piece(10, 20, 2), piece(21, max_time, 1)]
  expect layout.within(Span { first: 5, last: 10 }) == [piece(5, 9, 1), piece(10, 10, 2)]
}

type Tick = Int where 0 <= it < 16

fn span_of(ends: (Tick, Tick)) -> Span {
  Span { first: min(ends.0, ends.1), last: max(ends.0, ends.1) }
}

test "it matches painting each dump over the earlier ones" (
  dumps: List<(Tick, Tick)>,
  ends: (Tick, Tick),
) {
  (spans, window) = (dumps.map(span_of), span_of(ends))
  var painted = List.filled(16, 0)
  for at, span in spans {
    for time in span.first..=span.last { painted[time] = at + 1 }
  }

  var expected = List<(Int, Int)>(), found = List<(Int, Int)>()
  for time in window.first..=window.last {
    if painted[time] > 0 { expected.push((time, painted[time])) }
  }

  for part in Layout.of(spans).within(window) {
    for time in part.span.first..=part.span.last { found.push((time, part.version)) }
  }

  expect found == expected
}

test "a long history that's sent twice is laid out quickly" {
  count = 100_000
  spans = List.filled_by(2 * count, i => Span { first: i % count * 10, last: i % count * 10 + 11 })
  pieces = Layout.of(spans).pieces
  expect pieces.size == count and pieces[0] == piece(0, 9, count + 1)
}
