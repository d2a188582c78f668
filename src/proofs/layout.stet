// Why a history can be laid out by halves.
part of layout

spec fn is_joined(covers: [Cover], start: Int, middle: Int, end: Int, time: Int) -> Bool {
  if latest_at(covers, middle, end, time) > 0 {
    latest_at(covers, start, end, time) == latest_at(covers, middle, end, time)
      and identical(seams_at(covers, start, end, time), seams_at(covers, middle, end, time))
  } else {
    latest_at(covers, start, end, time) == latest_at(covers, start, middle, time)
      and identical(
        seams_at(covers, start, end, time),
        seams_at(covers, start, middle, time) + seams_at(covers, middle, end, time),
      )
  }
}

proof fn joins_halves(covers: [Cover], start: Int, middle: Int, end: Int, time: Int) {
  require 0 <= start <= middle <= end <= covers.size
  claim is_joined(covers, start, middle, end, time)
  decreases end - middle

  if middle < end { joins_halves(covers, start, middle, end - 1, time) }
}
