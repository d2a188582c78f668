// Why a window's layout has just the samples that the version has there.
part of version_reader

// The versions that reach into a window are enough to lay it out.
pub proof fn sources_are_enough(
  covers: [Cover],
  state: State,
  series: SeriesId,
  number: Int,
  window: Span,
) {
  claim if are_sources(covers, state.versions, series, number, window) {
    are_layout_of(Layout.of(covers, window).pieces, state, series, number, window)
  }

  if are_sources(covers, state.versions, series, number, window) {
    prove every time: Int {
      if window.has(time) { has_source(covers, covers.size, state, series, number, time) }
    } by {
      if window.has(time) {
        has_same_source(covers, covers.size, state, series, number, number, window, time)
      }
    }
  }
}

pub proof fn pieces_have_its_samples(
  pieces: [Piece],
  state: State,
  series: SeriesId,
  number: Int,
  window: Span,
  sample: Sample,
) {
  claim if are_layout_of(pieces, state, series, number, window) {
    is_in_pieces(state, series, pieces, sample)
      == (window.has(sample.time) and has_sample(state, series, number, sample))
  }

  prove if layout.are_division_of(pieces, window) {
    layout.have_time(pieces, sample.time) == window.has(sample.time)
  }
}

// Whether the covers before `end` take this time from the same dump as this version does.
spec fn has_source(
  covers: [Cover],
  end: Int,
  state: State,
  series: SeriesId,
  number: Int,
  time: Int,
) -> Bool {
  source_among(
    state.blocks,
    series,
    latest_at(covers, 0, end, time),
    seams_at(covers, 0, end, time),
    time,
  ) == source_of(state, series, number, time)
}

proof fn has_same_source(
  covers: [Cover],
  end: Int,
  state: State,
  series: SeriesId,
  number: Int,
  latest: Int,
  window: Span,
  time: Int,
) {
  require are_sources(covers, state.versions, series, latest, window) and window.has(time)
  require number <= latest and 0 <= end <= covers.size
  require every i, cover in covers { (i < end) == (cover.version <= number) }
  claim has_source(covers, end, state, series, number, time)
  decreases number

  if end > 0 and covers[end - 1].version == number {
    has_same_source(covers, end - 1, state, series, number - 1, latest, window, time)
  } else if number > 0 {
    prove if cover_of(state.versions, series, number) is some(cover) { not cover.has(time) }
    has_same_source(covers, end, state, series, number - 1, latest, window, time)
  }
}

// ## The order of a walk through a series' versions

proof fn is_under(series: SeriesId, key: (SeriesId, Int)) {
  claim is_at(key, series) == (key.0 == series)
}

proof fn orders_by_number(series: SeriesId, bound: Int, number: Int) {
  claim is_before((series, number), (series, bound)) == (number < bound)
  claim is_at((series, number), (series, bound)) == (number == bound)
}
