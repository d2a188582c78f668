// Adds versions to a series. None is ever changed or removed.
import server/private_rows { Private }
import ./access { Viewer }
import ./alignment { Track }
import ./blocks
import ./samples { Cover, Sample, includes, is_in }
import ./state { Dump, SeriesId, State, Version }
import ./stored { cover_of, has_sample }

// Adds one of a dump's tracks as the next version of its series, and returns its number.
pub fn add_version(
  edit state: State,
  viewer: Viewer,
  dump_id: Str,
  dump: Dump,
  track: Track,
  now: Moment,
) -> Int {
  spec series_id = SeriesId { lab: viewer.lab(), hub: dump.hub, sensor: track.sensor }
  claim stored.only_adds_versions(old state, state)
  claim if stored.is_sound(old state) {
    stored.is_sound(state) and result == stored.latest_of(old state, series_id) + 1
  }

  // The new version has the track's samples in its span, and at the times in its seam that had
  // none. Elsewhere it has those of the version before.
  claim if stored.is_sound(old state) {
    every sample: Sample {
      is_hole = is_in(track.seam, sample.time)
        and not stored.has_sample_at(old state, series_id, result - 1, sample.time)
      has_sample(state, series_id, result, sample)
        == if track.span.has(sample.time) or is_hole {
          includes(track.samples, sample)
        } else {
          has_sample(old state, series_id, result - 1, sample)
        }
    }
  }

  // A later seam can start at the track's last reading, or else not at this version at all.
  claim if dump.settings.max_seam is not none {
    stored.end_of(state.versions, series_id, result)
      == Sample { time: track.span.last, value: track.last_value }
  } else {
    stored.end_of(state.versions, series_id, result) is none
  }

  lab = viewer.lab()
  key = (lab, dump.hub[..], track.sensor[..])
  series = SeriesId { lab, hub: dump.hub, sensor: track.sensor }
  number = if state.latest.get(key) is some(latest) { viewer.open(latest) + 1 } else { 1 }
  version = Version {
    dump: dump_id,
    span: track.span,
    sample_count: track.samples.size,
    created_at: now,
    seam: track.seam,
    last_value: if dump.settings.has_seams() { track.last_value } else { none },
  }

  state.versions.insert((series, number), Private(lab, version))
  blocks.add(edit state.blocks, series, number, track.samples)
  state.latest.put(key, Private(lab, number))
  prove stored.only_adds_versions(old state, state)
  prove if number > 0 {
    cover_of(state.versions, series, number)
      == Cover { version: number, span: track.span, seam: track.seam }
  }

  prove every other: SeriesId {
    stored.latest_of(state, other)
      == if other == series { number } else { stored.latest_of(old state, other) }
  }

  number
}
