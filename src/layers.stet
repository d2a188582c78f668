// Reads a piece of a layout. Each seam is read as a layer beneath the samples that were already
// there, so it can't replace one, and costs the same however many separate holes it filled.
import ./access { Viewer }
import ./blocks { first_in_span, has_or_is_full }
import ./layout { Piece }
import ./samples { Sample, includes, max_time, strictly_increase }
import ./state { SeriesId }
import ./stored { Blocks, has_one_at, is_from }

// Of a version and then these seams, the first that has a sample at this time, or else the last.
pub spec fn source_among(
  blocks: Blocks,
  series: SeriesId,
  version: Int,
  seams: [Int],
  time: Int,
) -> Int {
  last = seams.last() else return version
  earlier = source_among(blocks, series, version, seams[..seams.size - 1], time)
  if has_one_at(blocks, series, earlier, time) { earlier } else { last }
}

pub spec fn is_in_piece(blocks: Blocks, series: SeriesId, piece: Piece, sample: Sample) -> Bool {
  is_in_layers(blocks, series, piece, piece.seams, sample)
}

// The same, with just these of its seams.
spec fn is_in_layers(
  blocks: Blocks,
  series: SeriesId,
  piece: Piece,
  seams: [Int],
  sample: Sample,
) -> Bool {
  source = source_among(blocks, series, piece.version, seams, sample.time)
  piece.span.has(sample.time) and is_from(blocks, series, source, sample)
}

// Returns all of a piece's samples, in order.
pub fn all_in_piece(
  blocks: Blocks,
  viewer: Viewer,
  series: SeriesId,
  piece: Piece,
) -> List<Sample> {
  claim if stored.blocks_are_in_order(blocks) {
    strictly_increase(result)
      and (every sample in result { is_in_piece(blocks, series, piece, sample) })
      and every sample: Sample {
        if is_in_piece(blocks, series, piece, sample) { includes(result, sample) }
      }
  }

  one_for_every_time = max_time + 1
  first_in_piece(blocks, viewer, series, piece, limit: one_for_every_time)
}

// Returns a piece's samples in order, up to `limit` of them.
pub fn first_in_piece(
  blocks: Blocks,
  viewer: Viewer,
  series: SeriesId,
  piece: Piece,
  limit: Size,
) -> List<Sample> {
  claim result.size <= limit
  claim if stored.blocks_are_in_order(blocks) {
    strictly_increase(result)
      and (every sample in result { is_in_piece(blocks, series, piece, sample) })
      and every sample: Sample {
        if is_in_piece(blocks, series, piece, sample) { has_or_is_full(result, limit, sample) }
      }
  }

  var found = first_in_span(blocks, viewer, series, piece.version, piece.span, limit)
  for at, seam in piece.seams {
    invariant if stored.blocks_are_in_order(blocks) {
      done = piece.seams[..at]
      strictly_increase(found)
        and (every sample in found { is_in_layers(blocks, series, piece, done, sample) })
        and every sample: Sample {
          if is_in_layers(blocks, series, piece, done, sample) {
            has_or_is_full(found, limit, sample)
          }
        }
    }

    prove every time: Int {
      earlier = source_among(blocks, series, piece.version, piece.seams[..at], time)
      source_among(blocks, series, piece.version, piece.seams[..at + 1], time)
        == if has_one_at(blocks, series, earlier, time) { earlier } else { seam }
    }

    beneath = first_in_span(blocks, viewer, series, seam, piece.span, limit)
    found = filled_from(found, beneath, limit)
  }

  found
}

spec fn has_time(samples: [Sample], time: Int) -> Bool {
  any sample in samples { sample.time == time }
}

spec fn ends_by(merged: [Sample], other: [Sample], limit: Int) -> Bool {
  other.size != limit
    or (merged.size == limit and every sample in merged { sample.time <= other[limit - 1].time })
}

// Returns the `kept` samples, and those of `seam` that are at other times, in order and up to
// `limit`.
fn filled_from(kept: [Sample], seam: [Sample], limit: Size) -> List<Sample> {
  spec is_in_order = strictly_increase(kept) and strictly_increase(seam)
  claim result.size <= limit
  claim if is_in_order { strictly_increase(result) }
  claim if is_in_order {
    every sample in result {
      includes(kept, sample) or (includes(seam, sample) and not has_time(kept, sample.time))
    }
  }

  claim if is_in_order {
    every sample in kept { has_or_is_full(result, limit, sample) }
  }

  claim if is_in_order {
    every sample in seam {
      has_time(kept, sample.time) or has_or_is_full(result, limit, sample)
    }
  }

  // It goes no further than a list that was cut short.
  claim if is_in_order {
    ends_by(result, kept, limit) and ends_by(result, seam, limit)
  }

  var merged = List<Sample>(), i = 0, j = 0
  while merged.size < limit and (i < kept.size or j < seam.size) {
    invariant 0 <= i <= kept.size and 0 <= j <= seam.size and max(i, j) <= merged.size <= limit
    invariant if is_in_order {
      every sample in merged {
        (i == kept.size or sample.time < kept[i].time)
          and (j == seam.size or sample.time < seam[j].time)
      }
    }

    invariant every k in 0..i { includes(merged, kept[k]) }
    invariant every k in 0..j { has_time(kept, seam[k].time) or includes(merged, seam[k]) }

    if i < kept.size and (j == seam.size or kept[i].time <= seam[j].time) {
      if j < seam.size and seam[j].time == kept[i].time { j += 1 }
      merged.push(kept[i])
      i += 1
    } else {
      merged.push(seam[j])
      j += 1
    }
  }

  merged
}
