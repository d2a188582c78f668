import ./samples { max_time }

fn piece(first: Int, last: Int, version: Int) -> Piece {
  Piece { span: Span { first, last }, version }
}

const all_time = Span { first: 0, last: max_time }

fn cover_of(first: Int, last: Int, version: Int) -> Cover {
  Cover { version, span: Span { first, last } }
}

test "a dump inside an earlier one splits it" {
  layout = Layout.of([cover_of(0, max_time, 1), cover_of(10, 20, 2)], all_time)
  expect layout.pieces == [piece(0, 9, 1), piece(10, 20, 2), piece(21, max_time, 1)]
  expect layout.within(Span { first: 5, last: 10 }) == [piece(5, 9, 1), piece(10, 10, 2)]
}

type Tick = Int where 0 <= it < 16

fn span_of(ends: (Tick, Tick)) -> Span {
  Span { first: min(ends.0, ends.1), last: max(ends.0, ends.1) }
}

test "it matches painting each dump over the earlier ones" (
  drawn: List<((Tick, Tick), (Tick, Tick)?)>,
  ends: (Tick, Tick),
) {
  var covers = List<Cover>(), painted = List.filled_by(16, time => piece(time, time, 0))
  for at, (span_ends, seam_ends) in drawn {
    cover = Cover { version: at + 1, span: span_of(span_ends), seam: seam_ends.map(span_of) }
    if cover.seam is some(seam) {
      for time in seam.first..=seam.last { painted[time].seams.push(at + 1) }
    }

    for time in cover.span.first..=cover.span.last { painted[time] = piece(time, time, at + 1) }
    covers.push(cover)
  }

  window = span_of(ends)
  var found = List<Piece>()
  for part in Layout.of(covers, each(window, all_time)).within(window) {
    for time in part.span.first..=part.span.last {
      found.push(Piece { ..part, span: Span { first: time, last: time } })
    }
  }

  expect found == painted[window.first..=window.last]
}

test "a window's stretches have each of its times once, and few of its dumps' ends" (
  drawn: List<(Tick, Tick)>,
  ends: (Tick, Tick),
) {
  (window, size) = (span_of(ends), each(1..=3))
  var next = Int(window.first)
  for stretch in stretches_of(
    drawn.map(it => Cover { version: 1, span: span_of(it) }),
    window,
    size,
  ) {
    expect stretch.first == next
    expect Set.of(drawn.flat_map(it => [it.0, it.1])).count(time => stretch.has(time)) <= size
    next = stretch.last + 1
  }

  expect next == window.last + 1
}

test "a long history that's sent twice is laid out quickly" {
  count = 100_000
  covers = List.filled_by(2 * count, i => cover_of(i % count * 10, i % count * 10 + 11, i + 1))
  pieces = Layout.of(covers, Span { first: 0, last: count * 10 + 1 }).pieces
  expect pieces.size == count and pieces[0] == piece(0, 9, count + 1)
}
