// Why a history can be laid out by halves.
part of layout

spec fn is_joined(dumps: [Cover], start: Int, middle: Int, end: Int, time: Int) -> Bool {
  if latest_at(dumps, middle, end, time) > 0 {
    latest_at(dumps, start, end, time) == latest_at(dumps, middle, end, time)
      and identical(seams_at(dumps, start, end, time), seams_at(dumps, middle, end, time))
  } else {
    latest_at(dumps, start, end, time) == latest_at(dumps, start, middle, time)
      and identical(
        seams_at(dumps, start, end, time),
        seams_at(dumps, start, middle, time) + seams_at(dumps, middle, end, time),
      )
  }
}

proof fn joins_halves(dumps: [Cover], start: Int, middle: Int, end: Int, time: Int) {
  require 0 <= start <= middle <= end <= dumps.size
  claim is_joined(dumps, start, middle, end, time)
  decreases end - middle

  if middle < end { joins_halves(dumps, start, middle, end - 1, time) }
}
