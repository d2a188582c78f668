// A series' versions, which are only ever added to.
import error
import server/private_rows { Private }
import ./access { Viewer }
import ./alignment { Track }
import ./layout { Layout, Piece }
import ./samples { Sample, Span }
import ./state { SeriesId, State, Version }

const samples_per_block = 1024

// Every earlier version is still there, and the only blocks that differ belong to new versions.
pub spec fn only_adds_versions(before: State, after: State) -> Bool {
  (every key: (SeriesId, Int) {
    if before.versions.row(key) is not none { after.versions.row(key) is not none }
  })
    and every key: (SeriesId, Int, Int) {
      identical(after.blocks.row(key), before.blocks.row(key))
        or (before.versions.row((key.0, key.1)) is none
          and after.versions.row((key.0, key.1)) is not none)
    }
}

// Adds the next version of a series, and returns its number.
pub fn add_version(
  edit state: State,
  viewer: Viewer,
  hub: Str,
  track: Track,
  dump: Str,
  now: Moment,
) -> Int {
  claim only_adds_versions(old state, state)

  lab = viewer.lab()
  key = (lab, hub, track.sensor[..])
  series = SeriesId { lab, hub, sensor: track.sensor }
  number = if state.latest.get(key) is some(latest) { viewer.open(latest) + 1 } else { 1 }
  version = Version { dump, span: track.span, sample_count: track.samples.size, created_at: now }
  state.versions.insert((series, number), Private(lab, version))
  for block in track.samples.chunks(samples_per_block) {
    state.blocks.insert((series, number, block[0].time), Private(lab, copy block))
  }

  state.latest.put(key, Private(lab, number))
  number
}

// Fails with 404 if the series has no such version.
pub fn layout_of(state: State, viewer: Viewer, series: SeriesId, number: Int) -> Layout {
  if not state.versions.has((series, number)) { fail error.not_found() }

  var spans = List<Span>()
  for row in state.versions.all().under(series).through((series, number)) {
    spans.push(viewer.open(row.value()).span)
  }

  Layout.of(spans)
}

// Returns the pieces' samples in order, up to `limit` of them.
pub fn first_samples(
  state: State,
  viewer: Viewer,
  series: SeriesId,
  pieces: [Piece],
  limit: Size,
) -> List<Sample> {
  var found = List<Sample>()
  for piece in pieces {
    Piece { span, version } = piece

    // The span's first samples may be in a block that begins before it does.
    earlier = state.blocks.all().under((series, version)).through((series, version, span.first))
    start = earlier.reversed().limit(1).keys().first() else (series, version, span.first)
    for row in state.blocks.all().from(start).through((series, version, span.last)) {
      block = row.value()
      found.extend(samples_in(viewer.open(block), span).first_items(limit - found.size))
      if found.size == limit { return found }
    }
  }

  found
}

fn samples_in(block: [Sample], span: Span) -> [Sample] {
  start = block.partition_point(sample => sample.time < span.first)
  end = block.partition_point(sample => sample.time <= span.last)
  block[start..end]
}
