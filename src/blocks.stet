// Writes and reads the samples that are stored with a version, which are in blocks.
import server/private_rows { Private }
import server/store
import ./access { Viewer }
import ./samples { Sample, Span, includes, strictly_increase }
import ./state { SeriesId }
import ./stored { Blocks, block_at, is_at, is_before, is_stored }

pub const samples_per_block = 1024

type Key = (SeriesId, Int, Int)

// Stores the samples of a new version.
pub fn add(edit blocks: Blocks, series: SeriesId, version: Int, samples: [Sample]) {
  proved require strictly_increase(samples)
  claim every key: Key {
    (key.0 == series and key.1 == version) or identical(blocks.row(key), (old blocks).row(key))
  }

  claim if has_none(old blocks, series, version) {
    stored.are_in_order(blocks, series, version) and every sample: Sample {
      is_stored(blocks, series, version, sample) == includes(samples, sample)
    }
  }

  spec is_new = has_none(blocks, series, version)
  var done = 0
  while done < samples.size {
    invariant 0 <= done <= samples.size
    invariant every key: Key {
      (key.0 == series and key.1 == version) or identical(blocks.row(key), (old blocks).row(key))
    }

    invariant if is_new { stored.are_in_order(blocks, series, version) }
    invariant if is_new {
      every start: Int {
        every sample in block_at(blocks, series, version, start) {
          includes(samples, sample) and (done == samples.size or sample.time < samples[done].time)
        }
      }
    }

    invariant every at in 0..done { is_stored(blocks, series, version, samples[at]) }

    spec earlier = blocks
    block = samples[done..].first_items(samples_per_block)
    blocks.insert((series, version, block[0].time), Private(series.lab, copy block))
    prove identical(block_at(blocks, series, version, block[0].time), block)
    prove block_at(earlier, series, version, block[0].time).is_empty()
    prove every start: Int {
      start == block[0].time
        or identical(
          block_at(blocks, series, version, start),
          block_at(earlier, series, version, start),
        )
    }

    prove every at in done..done + block.size { includes(block, samples[at]) }
    done += block.size
  }
}

pub spec fn has_none(blocks: Blocks, series: SeriesId, version: Int) -> Bool {
  every start: Int { blocks.row((series, version, start)) is none }
}

spec fn is_in_span(
  blocks: Blocks,
  series: SeriesId,
  version: Int,
  span: Span,
  sample: Sample,
) -> Bool {
  span.has(sample.time) and stored.is_from(blocks, series, version, sample)
}

// Whether `found` has this sample, or was full before it came to it.
pub spec fn has_or_is_full(found: [Sample], limit: Int, sample: Sample) -> Bool {
  includes(found, sample)
    or (found.size == limit and every other in found { other.time < sample.time })
}

// Returns the samples in a span that are stored with a version, in order, up to `limit` of them.
// Version 0 stands for no dump, and has none.
pub fn first_in_span(
  blocks: Blocks,
  viewer: Viewer,
  series: SeriesId,
  version: Int,
  span: Span,
  limit: Size,
) -> List<Sample> {
  claim result.size <= limit
  claim if stored.are_in_order(blocks, series, version) {
    strictly_increase(result)
      and (every sample in result { is_in_span(blocks, series, version, span, sample) })
      and every sample: Sample {
        if is_in_span(blocks, series, version, span, sample) {
          has_or_is_full(result, limit, sample)
        }
      }
  }

  if version < 1 { return [] }

  spec is_sound = stored.are_in_order(blocks, series, version)
  start = start_of_block_with(blocks, series, version, span.first)
  var found = List<Sample>()
  for row in blocks_between(blocks, series, version, start, span.last) {
    invariant found.size <= limit
    invariant if is_sound { strictly_increase(found) }
    invariant if is_sound {
      every sample in found { is_in_span(blocks, series, version, span, sample) }
    }

    invariant every key: Key {
      if _rest.rows_left().get(key) is not none {
        key.0 == series
          and key.1 == version
          and start <= key.2 <= span.last
          and blocks.row(key) is not none
      }
    }

    // The blocks still to come are later than all that's been found.
    invariant if is_sound {
      every first: Int {
        if _rest.rows_left().get((series, version, first)) is not none {
          every sample in found { sample.time < first }
        }
      }
    }

    // No other block has a sample in the span that's been missed.
    invariant if is_sound {
      every first: Int {
        if _rest.rows_left().get((series, version, first)) is none {
          every sample in block_at(blocks, series, version, first) {
            if span.has(sample.time) { includes(found, sample) }
          }
        }
      }
    }

    spec this = row.key().2
    block = row.value()
    found.extend(samples_in(viewer.open(block), span).first_items(limit - found.size))
    if found.size == limit {
      // What's left out is in the rest of this block, or in a later one.
      prove if is_sound {
        every sample in block_at(blocks, series, version, this) {
          if span.has(sample.time) { has_or_is_full(found, limit, sample) }
        }
      }

      prove if is_sound {
        every first: Int {
          every sample in block_at(blocks, series, version, first) {
            if first > this {
              every other in found { other.time < sample.time }
            } else if first < this and span.has(sample.time) {
              includes(found, sample)
            } else {
              true
            }
          }
        }
      }

      break
    }
  }

  found
}

fn samples_in(block: [Sample], span: Span) -> [Sample] {
  claim if strictly_increase(block) {
    strictly_increase(result)
      and (every sample in result { span.has(sample.time) and includes(block, sample) })
      and every sample in block {
        if span.has(sample.time) { includes(result, sample) }
      }
  }

  start = block.partition_point(sample => sample.time < span.first)
  end = block.partition_point(sample => sample.time <= span.last)
  block[start..end]
}

// A time may be in a block that begins before it. This returns the start of the last block that
// begins by then, or the time itself if there's none.
fn start_of_block_with(blocks: Blocks, series: SeriesId, version: Int, time: Int) -> Int {
  claim result <= time
  claim every start: Int {
    if start <= time and blocks.row((series, version, start)) is not none {
      start <= result and blocks.row((series, version, result)) is not none
    }
  }

  earlier = blocks_between(blocks, series, version, Int.min_value(), time)
  for row in earlier.reversed().limit(1) { return row.key().2 }
  time
}

// Returns a walk of the version's blocks that begin from `first` to `last`.
fn blocks_between(
  blocks: Blocks,
  series: SeriesId,
  version: Int,
  first: Int,
  last: Int,
) -> store.Iter<Key, Private<List<Sample>>, store.OnDisk> {
  claim result.plan.is_exact
    and not (result.has_started or result.plan.is_reversed or result.plan.is_limited)
  claim every key: Key {
    is_between = key.0 == series and key.1 == version and first <= key.2 <= last
    identical(result.rows_left().get(key), if is_between { blocks.row(key) } else { none })
  } by {
    is_under(series, version, key)
    orders_by_time(series, version, first, key.2)
    orders_by_time(series, version, last, key.2)
  }

  blocks.all()
    .under((series, version))
    .from((series, version, first))
    .through((series, version, last))
}

proof fn is_under(series: SeriesId, version: Int, key: Key) {
  claim is_at(key, (series, version)) == (key.0 == series and key.1 == version)
}

proof fn orders_by_time(series: SeriesId, version: Int, time: Int, start: Int) {
  claim is_before((series, version, start), (series, version, time)) == (start < time)
  claim is_at((series, version, start), (series, version, time)) == (start == time)
}
