// Why a few of a series' versions are enough to lay out a window.
part of holes

// Of some versions that include the one that a time is taken from, that's the last to cover it.
proof fn has_same_source(
  numbers: [Int],
  covers: [Cover],
  versions: Versions,
  series: SeriesId,
  number: Int,
  time: Int,
) {
  spec source = source_of(versions, series, number, time)
  spec position = latest_at(covers, 0, covers.size, time)

  require source > 0 and numbers.has(source) and covers.size == numbers.size
  require every i in 0..numbers.size {
    numbers[i] <= number and every j in i..numbers.size { numbers[i] <= numbers[j] }
  }

  require every i, cover in covers {
    identical(cover_of(versions, series, numbers[i]), some(cover))
  }

  claim position > 0 and numbers[position - 1] == source

  source_is_latest(versions, series, number, time)
  position_is_latest(covers, covers.size, time)
}

proof fn source_is_latest(versions: Versions, series: SeriesId, number: Int, time: Int) {
  spec source = source_of(versions, series, number, time)
  claim if source > 0 {
    cover_of(versions, series, source) is some(cover) and cover.has(time)
  }

  claim every later in source + 1..number + 1 {
    if cover_of(versions, series, later) is some(cover) { not cover.has(time) }
  }

  decreases number

  if number >= 1 { source_is_latest(versions, series, number - 1, time) }
}

proof fn position_is_latest(covers: [Cover], end: Int, time: Int) {
  require 0 <= end <= covers.size

  spec position = latest_at(covers, 0, end, time)
  claim if position > 0 { covers[position - 1].has(time) }
  claim every later in position..end { not covers[later].has(time) }

  decreases end

  if end >= 1 { position_is_latest(covers, end - 1, time) }
}
