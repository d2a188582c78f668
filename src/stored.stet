// What the stored rows mean: which samples a version has. Only claims use these definitions, and
// they share no code with what reads or writes the rows.
import server/private_rows { Private }
import server/store
import ./samples { Cover, Sample, includes, is_in, strictly_increase }
import ./state { SeriesId, State, Version, VersionIndexes }

pub type Versions = store.Table<(SeriesId, Int), Private<Version>, store.OnDisk, VersionIndexes>
pub type Blocks = store.Table<(SeriesId, Int, Int), Private<List<Sample>>, store.OnDisk>

// Whether a version has this sample.
pub spec fn has_sample(state: State, series: SeriesId, number: Int, sample: Sample) -> Bool {
  is_from(state.blocks, series, source_of(state, series, number, sample.time), sample)
}

pub spec fn has_sample_at(state: State, series: SeriesId, number: Int, time: Int) -> Bool {
  has_one_at(state.blocks, series, source_of(state, series, number, time), time)
}

// The version whose dump decides what this one has at a time, or else 0. That's its own dump in
// that dump's span, and in its seam wherever the version before has no sample.
pub spec fn source_of(state: State, series: SeriesId, number: Int, time: Int) -> Int {
  claim result == 0 or 1 <= result <= number
  decreases number

  if number < 1 { return 0 }
  earlier = source_of(state, series, number - 1, time)
  cover = cover_of(state.versions, series, number) else return earlier
  is_hole = is_in(cover.seam, time) and not has_one_at(state.blocks, series, earlier, time)
  if cover.span.has(time) or is_hole { number } else { earlier }
}

pub spec fn is_from(blocks: Blocks, series: SeriesId, source: Int, sample: Sample) -> Bool {
  0 < source <= Int.max_value() and is_stored(blocks, series, source, sample)
}

pub spec fn has_one_at(blocks: Blocks, series: SeriesId, source: Int, time: Int) -> Bool {
  any sample: Sample {
    sample.time == time and is_from(blocks, series, source, sample)
  }
}

// Outside a version's span, a time that had a sample has just that sample, whatever was stored.
pub proof fn reupload_changes_only_its_span(
  state: State,
  series: SeriesId,
  number: Int,
  sample: Sample,
) {
  require number > 1
  claim if cover_of(state.versions, series, number) is some(cover)
      and not cover.span.has(sample.time) {
    had_it = has_sample(state, series, number - 1, sample)
    is_hole = is_in(cover.seam, sample.time) and every other: Sample {
      other.time != sample.time or not has_sample(state, series, number - 1, other)
    }

    is_hole or has_sample(state, series, number, sample) == had_it
  }
}

// What the dump that made a version covers, or none if there's no such version.
pub spec fn cover_of(versions: Versions, series: SeriesId, number: Int) -> Cover? {
  if number < 1 { return none }
  row = try versions.row((series, number))
  version = try row.read(private_rows.read_as(row.owner))
  Cover { version: number, span: version.span, seam: version.seam }
}

// The last reading of the dump that made a version, if a seam may start there.
pub spec fn end_of(versions: Versions, series: SeriesId, number: Int) -> Sample? {
  row = try versions.row((series, number))
  version = try row.read(private_rows.read_as(row.owner))
  Sample { time: version.span.last, value: try version.last_value }
}

// The samples in a block, which are none if there's no such block.
pub spec fn block_at(blocks: Blocks, series: SeriesId, number: Int, start: Int) -> [Sample] {
  row = blocks.row((series, number, start)) else return []
  row.read(private_rows.read_as(row.owner)) else []
}

// Whether the dump that made this version made this sample.
pub spec fn is_stored(blocks: Blocks, series: SeriesId, number: Int, sample: Sample) -> Bool {
  any start: Int { includes(block_at(blocks, series, number, start), sample) }
}

// Each block is keyed by its first time, and ends before its version's next block begins.
pub spec fn are_in_order(blocks: Blocks, series: SeriesId, number: Int) -> Bool {
  every start: Int {
    if blocks.row((series, number, start)) is not none {
      block = block_at(blocks, series, number, start)
      block.size > 0 and block[0].time == start and strictly_increase(block) and every later: Int {
        if later > start and blocks.row((series, number, later)) is not none {
          block[block.size - 1].time < later
        }
      }
    }
  }
}

pub spec fn blocks_are_in_order(blocks: Blocks) -> Bool {
  every series: SeriesId, number: Int { are_in_order(blocks, series, number) }
}

// A series' versions are numbered from 1, with none skipped.
pub spec fn are_numbered(versions: Versions, series: SeriesId) -> Bool {
  every number: Int {
    if versions.row((series, number)) is not none {
      number >= 1 and every earlier in 1..number { versions.row((series, earlier)) is not none }
    }
  }
}

// The number of a series' latest version, or 0 if it has none.
pub spec fn latest_of(state: State, series: SeriesId) -> Int {
  row = state.latest.row((series.lab, series.hub, series.sensor)) else return 0
  row.read(private_rows.read_as(row.owner)) else 0
}

// What reading a version relies on. `State.rules` proves that every change keeps it true.
pub spec fn is_sound(state: State) -> Bool {
  blocks_are_in_order(state.blocks)
    and (every key: (SeriesId, Int, Int) {
      if state.blocks.row(key) is not none { state.versions.row((key.0, key.1)) is not none }
    })
    and (every series: SeriesId { latest_of(state, series) >= 0 })
    and every series: SeriesId, number: Int {
      (state.versions.row((series, number)) is not none)
        == (1 <= number <= latest_of(state, series))
    }
}

pub proof fn new_state_is_sound() { claim is_sound(State.new()) }

// Every earlier version's rows are as they were, and the only blocks that differ are new versions'.
pub spec fn only_adds_versions(before: State, after: State) -> Bool {
  (every key: (SeriesId, Int) {
    if before.versions.row(key) is not none {
      identical(after.versions.row(key), before.versions.row(key))
    }
  })
    and every key: (SeriesId, Int, Int) {
      identical(after.blocks.row(key), before.blocks.row(key))
        or (before.versions.row((key.0, key.1)) is none
          and after.versions.row((key.0, key.1)) is not none)
    }
}

// Every version that there was has the same samples as it had, from the same dumps.
pub spec fn reads_the_same(before: State, after: State) -> Bool {
  every series: SeriesId, number: Int {
    if before.versions.row((series, number)) is not none {
      after.versions.row((series, number)) is not none
        and (every time: Int {
          source_of(after, series, number, time) == source_of(before, series, number, time)
        })
        and every sample: Sample {
          has_sample(after, series, number, sample) == has_sample(before, series, number, sample)
        }
    }
  }
}

pub proof fn adding_versions_changes_none(before: State, after: State) {
  claim if is_sound(before) and only_adds_versions(before, after) { reads_the_same(before, after) }

  if is_sound(before) and only_adds_versions(before, after) {
    prove every series: SeriesId, number: Int, time: Int {
      if before.versions.row((series, number)) is not none {
        source_of(after, series, number, time) == source_of(before, series, number, time)
      }
    }
  }
}

// These are how a walk compares a key with the bound that narrows it.
pub spec fn is_before<K: store.SavedKey>(key: K, bound: store.Prefix<K>) -> Bool {
  bound.follows(key)
}

pub spec fn is_at<K: store.SavedKey>(key: K, bound: store.Prefix<K>) -> Bool { bound.covers(key) }
