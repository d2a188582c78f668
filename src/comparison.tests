import ./one_series { add_samples, each_page }

type Tick = Int where 0 <= it < 12
type Level = Int where 0 <= it < 2
type Few = Int where 1 <= it <= 4

// A dump that covers `first` and one time for each level. It has a gap where a level is none.
// It also fills the holes from `seam_start`.
data Upload { first: Tick, levels: List<Level?>, seam_start: Tick? }

// Saves the uploads as versions. Also returns a plain model, which is a whole copy of each version.
fn saved(uploads: [Upload]) -> (State, List<List<F64?>>) {
  var state = State(), copies = List<List<F64?>>(), values = List<F64?>.filled(24, none)
  for upload in uploads {
    levels = upload.levels.first_items(12)
    if levels.is_empty() { continue }

    var made = List<Sample>()
    for at, level in levels {
      values[upload.first + at] = level.map(n => F64(n))
      if level is some(n) { made.push(Sample { time: upload.first + at, value: F64(n) }) }
    }

    var seam = List<Sample>()
    for time in (upload.seam_start else upload.first)..upload.first {
      if values[time] is not none { continue }
      values[time] = 2.0
      seam.push(Sample { time, value: 2.0 })
    }

    span = Span { first: upload.first, last: upload.first + levels.size - 1 }
    add_samples(edit state, span, made, seam)
    copies.push(values)
  }

  (state, copies)
}

test "the pages of a comparison have every difference once, whatever their limits" (
  uploads: List<Upload>,
  differences: Few,
  samples_read: Few,
  pieces: Few,
  stretch: Few,
  from: Tick,
  length: Tick,
) {
  (state, copies) = saved(uploads.first_items(5))
  usual = PageLimits { differences, samples: samples_read }
  limits = each(usual, PageLimits { ..usual, pieces, stretch })
  for i, before in copies {
    for j, after in copies {
      var expected = List<Difference>(), found = List<Difference>()
      for time_us in from..=from + length {
        if before[time_us] == after[time_us] { continue }
        expected.push(Difference { time_us, before: before[time_us], after: after[time_us] })
      }

      window = Span { first: from, last: from + length }
      each_page(state, i + 1, j + 1, window, limits, page => found.extend(page))
      expect found == expected
    }
  }
}
