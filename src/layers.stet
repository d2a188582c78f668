// Reads a piece of a layout. Each seam is read as a layer beneath the samples that were already
// there, so it can't replace one, and costs the same however many separate holes it filled.
import ./access { Viewer }
import ./blocks { first_in_span, has_or_is_full }
import ./layout { Piece }
import ./samples { Sample, includes, strictly_increase }
import ./state { SeriesId }
import ./stored { Blocks, has_one_at, is_from }

// Of a version and then these seams, the first that has a sample at this time, or else the last.
pub spec fn source_among(
  blocks: Blocks,
  series: SeriesId,
  version: Int,
  seams: [Int],
  time: Int,
) -> Int {
  last = seams.last() else return version
  earlier = source_among(blocks, series, version, seams[..seams.size - 1], time)
  if has_one_at(blocks, series, earlier, time) { earlier } else { last }
}

pub spec fn is_in_piece(blocks: Blocks, series: SeriesId, piece: Piece, sample: Sample) -> Bool {
  source = source_among(blocks, series, piece.version, piece.seams, sample.time)
  piece.span.has(sample.time) and is_from(blocks, series, source, sample)
}

// Returns a piece's samples in order, up to `limit` of them.
pub fn first_in_piece(
  blocks: Blocks,
  viewer: Viewer,
  series: SeriesId,
  piece: Piece,
  limit: Size,
) -> List<Sample> {
  claim result.size <= limit
  claim if stored.blocks_are_in_order(blocks) {
    strictly_increase(result)
      and (every sample in result { is_in_piece(blocks, series, piece, sample) })
      and every sample: Sample {
        if is_in_piece(blocks, series, piece, sample) { has_or_is_full(result, limit, sample) }
      }
  }

  var found = first_in_span(blocks, viewer, series, piece.version, piece.span, limit)
  for seam in piece.seams {
    found =
      filled_from(found, first_in_span(blocks, viewer, series, seam, piece.span, limit), limit)
  }

  found
}

// Returns the `kept` samples, and those of `seam` that are at other times, in order and up to
// `limit`.
fn filled_from(kept: [Sample], seam: [Sample], limit: Size) -> List<Sample> {
  var merged = List<Sample>(), i = 0, j = 0
  while merged.size < limit and (i < kept.size or j < seam.size) {
    if i < kept.size and (j == seam.size or kept[i].time <= seam[j].time) {
      if j < seam.size and seam[j].time == kept[i].time { j += 1 }
      merged.push(kept[i])
      i += 1
    } else {
      merged.push(seam[j])
      j += 1
    }
  }

  merged
}
