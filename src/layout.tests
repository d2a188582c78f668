import ./samples { max_time }

fn piece(first: Int, last: Int, version: Int) -> Piece {
  Piece { span: Span { first, last }, version }
}

fn cover(first: Int, last: Int) -> Cover { Cover { span: Span { first, last } } }

test "a dump inside an earlier one splits it" {
  layout = Layout.of([cover(0, max_time), cover(10, 20)])
  expect layout.pieces == [piece(0, 9, 1), piece(10, 20, 2), piece(21, max_time, 1)]
  expect layout.within(Span { first: 5, last: 10 }) == [piece(5, 9, 1), piece(10, 10, 2)]
}

type Tick = Int where 0 <= it < 16

fn span_of(ends: (Tick, Tick)) -> Span {
  Span { first: min(ends.0, ends.1), last: max(ends.0, ends.1) }
}

// Has a hole at each of these times that's before the span.
fn cover_of(ends: (Tick, Tick), holes: [Tick]) -> Cover {
  span = span_of(ends)
  times = Set.of(holes.filter(time => time < span.first)).keys().sorted()
  Cover { span, holes: times.map(time => Span { first: time, last: time }) }
}

test "it matches painting each dump over the earlier ones" (
  drawn: List<((Tick, Tick), List<Tick>)>,
  ends: (Tick, Tick),
) {
  (dumps, window) = (drawn.map(dump => cover_of(dump.0, dump.1)), span_of(ends))
  var painted = List.filled(16, 0)
  for at, dump in dumps {
    for span in dump.holes + [dump.span] {
      for time in span.first..=span.last { painted[time] = at + 1 }
    }
  }

  var expected = List<(Int, Int)>(), found = List<(Int, Int)>()
  for time in window.first..=window.last {
    if painted[time] > 0 { expected.push((time, painted[time])) }
  }

  for part in Layout.of(dumps).within(window) {
    for time in part.span.first..=part.span.last { found.push((time, part.version)) }
  }

  expect found == expected
}

test "a long history that's sent twice is laid out quickly" {
  count = 100_000
  dumps = List.filled_by(2 * count, i => cover(i % count * 10, i % count * 10 + 11))
  pieces = Layout.of(dumps).pieces
  expect pieces.size == count and pieces[0] == piece(0, 9, count + 1)
}
