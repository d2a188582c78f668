import ./one_series { add_samples, all_time, samples_at, series }

test "a version that reaches into a seam is found, however long it is" {
  last = min((1 << each(2..=53)) + each(-1..=2), samples.max_time)
  var state = State()
  if each(false, true) {
    // Only its own seam reaches back that far.
    add_samples(edit state, Span { first: last, last }, [], seam: samples_at([0], 0.0))
  } else {
    add_samples(edit state, Span { first: 0, last }, [])
  }

  for time in [1, last / 2, last] {
    expect numbers_near(state, series, Span { first: time, last: time }) == [1]
  }
}

test "a seam in a long history reads only the versions that are near it" {
  var state = State()
  hourly = List.filled_by(1000, i => Span { first: i * 3600, last: i * 3600 + 3599 })
  for span in hourly + [all_time] { add_samples(edit state, span, []) }
  expect numbers_near(state, series, Span { first: 3600, last: 3600 }) == [2, 1001]
}
