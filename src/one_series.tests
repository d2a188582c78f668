// Helpers for tests that keep a series in a State of their own, with no server.
import ./access { Viewer }
import ./samples { Sample, Span, max_time }
import ./state { SeriesId, State }
import ./version_reader { Sizes, Walk }

pub const series: SeriesId = SeriesId { lab: "lab", hub: "h", sensor: "a" }
pub const all_time: Span = Span { first: 0, last: max_time }

pub fn lab_viewer() -> Viewer { access.viewer_for_worker(series.lab) }

// ## Reading

// Runs a walk as a download does.
pub fn each_batch(state: State, walk: Walk, visit: fn([Sample])) {
  walk.each_batch(
    stretch => walk.lay_out(stretch),
    (layout, rest) => walk.read_batch(state, lab_viewer(), layout, rest),
    visit,
  )
}

pub fn read_version(
  state: State,
  number: Int,
  window: Span = all_time,
  sizes: Sizes = Sizes {},
  sensor: Str = "a",
) -> List<Sample> {
  walk = Walk(state, lab_viewer(), SeriesId { ..series, sensor }, number, window, sizes)
  var found = List<Sample>()
  each_batch(state, walk, batch => found.extend(batch))
  found
}
