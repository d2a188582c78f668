// Why the versions that reach into a window are enough to lay it out.
part of history

// Whether the covers before `end` take this time from the same dump as this version does.
spec fn has_source(
  covers: [Cover],
  end: Int,
  state: State,
  series: SeriesId,
  number: Int,
  time: Int,
) -> Bool {
  source_among(
    state.blocks,
    series,
    latest_at(covers, 0, end, time),
    seams_at(covers, 0, end, time),
    time,
  ) == source_of(state, series, number, time)
}

proof fn has_same_source(
  covers: [Cover],
  end: Int,
  state: State,
  series: SeriesId,
  number: Int,
  latest: Int,
  window: Span,
  time: Int,
) {
  require are_sources(covers, state.versions, series, latest, window) and window.has(time)
  require number <= latest and 0 <= end <= covers.size
  require every i, cover in covers { (i < end) == (cover.version <= number) }
  claim has_source(covers, end, state, series, number, time)
  decreases number

  if end > 0 and covers[end - 1].version == number {
    has_same_source(covers, end - 1, state, series, number - 1, latest, window, time)
  } else if number > 0 {
    prove if cover_of(state.versions, series, number) is some(cover) { not cover.has(time) }
    has_same_source(covers, end, state, series, number - 1, latest, window, time)
  }
}
