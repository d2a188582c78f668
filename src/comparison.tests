import ./alignment { Track }
import ./history

const series = SeriesId { lab: "lab", hub: "h", sensor: "a" }

type Tick = Int where 0 <= it < 12
type Level = Int where 0 <= it < 2
type Few = Int where 1 <= it <= 4

// A dump that covers `first` and one time for each level. It has a gap where a level is none.
// It also fills the holes from `seam_start`.
data Upload { first: Tick, levels: List<Level?>, seam_start: Tick? }

// Saves the uploads as versions. Also returns a plain model, which is a whole copy of each version.
fn saved(viewer: Viewer, uploads: [Upload]) -> (State, List<List<F64?>>) {
  var state = State(), copies = List<List<F64?>>(), values = List<F64?>.filled(24, none)
  for upload in uploads {
    levels = upload.levels.first_items(12)
    if levels.is_empty() { continue }

    var made = List<Sample>()
    for at, level in levels {
      values[upload.first + at] = level.map(n => F64(n))
      if level is some(n) { made.push(Sample { time: upload.first + at, value: F64(n) }) }
    }

    var seam = List<Sample>()
    for time in (upload.seam_start else upload.first)..upload.first {
      if values[time] is not none { continue }
      values[time] = 2.0
      seam.push(Sample { time, value: 2.0 })
    }

    span = Span { first: upload.first, last: upload.first + levels.size - 1 }
    track = Track("a", span, made, (0.0, 0.0)).with_seam(seam)
    _ = history.add_version(edit state, viewer, "h", track, "dump", Moment.epoch())
    copies.push(values)
  }

  (state, copies)
}

test "the pages of a comparison have every difference once, whatever their limits" (
  uploads: List<Upload>,
  differences: Few,
  samples_read: Few,
  pieces: Few,
  stretch: Few,
  from: Tick,
  length: Tick,
) {
  viewer = access.viewer_for_worker("lab")
  (state, copies) = saved(viewer, uploads.first_items(5))
  usual = PageLimits { differences, samples: samples_read }
  limits = each(usual, PageLimits { ..usual, pieces, stretch })
  for i, before in copies {
    for j, after in copies {
      var expected = List<Difference>(), found = List<Difference>(), next: Int? = from
      for time_us in from..=from + length {
        if before[time_us] == after[time_us] { continue }
        expected.push(Difference { time_us, before: before[time_us], after: after[time_us] })
      }

      while next is some(first) {
        page =
          compare(state, viewer, series, i + 1, j + 1, Span { first, last: from + length }, limits)
        expect page.differences.size <= differences and page.next_from_us != first
        found.extend(page.differences)
        next = page.next_from_us
      }

      expect found == expected
    }
  }
}
