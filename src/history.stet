// A series' versions, which are only ever added to.
import server/private_rows { Private }
import ./access { Viewer }
import ./alignment { Track }
import ./state { SeriesId, State, Version }

const samples_per_block = 1024

// Adds the next version of a series, and returns its number.
pub fn add_version(
  edit state: State,
  viewer: Viewer,
  hub: Str,
  track: Track,
  dump: Str,
  now: Moment,
) -> Int {
  lab = viewer.lab()
  series = SeriesId { lab, hub, sensor: track.sensor }
  number = if state.latest.get(series) is some(latest) { viewer.open(latest) + 1 } else { 1 }
  version = Version { dump, span: track.span, sample_count: track.samples.size, created_at: now }
  state.versions.insert((series, number), Private(lab, version))
  for block in track.samples.chunks(samples_per_block) {
    state.blocks.insert((series, number, block[0].time), Private(lab, copy block))
  }

  state.latest.put(series, Private(lab, number))
  number
}
