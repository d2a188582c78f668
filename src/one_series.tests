// Helpers for tests that keep a series in a State of their own, with no server.
import ./access { Viewer }
import ./alignment { Alignment, Track }
import ./comparison { Difference, PageLimits }
import ./history
import ./resample { Grid }
import ./samples { Sample, Span, max_time }
import ./seams
import ./state { Dump, Hub, SeriesId, State, Status }
import ./version_reader { Sizes, Walk }
import ./worker

pub const series: SeriesId = SeriesId { lab: "lab", hub: "h", sensor: "a" }
pub const all_time: Span = Span { first: 0, last: max_time }
pub const every_microsecond: Hub = Hub { grid: Grid { period: 1 }, tolerance: 0 }

pub fn lab_viewer() -> Viewer { access.viewer_for_worker(series.lab) }

// ## Adding versions

fn dump_from(settings: Hub) -> Dump {
  Dump { hub: series.hub, settings, received_at: Moment.epoch(), size: 0 }
}

// Takes a dump through the worker's three steps. Returns its tracks, and what became of it.
pub fn add_dump(edit state: State, contents: Str, settings: Hub) -> (Frozen<Alignment>, Status) {
  (viewer, dump) = (lab_viewer(), dump_from(settings))
  result = seams.fill(state, viewer, dump, Frozen.of(alignment.align(contents, settings)))
  (result, worker.add_versions(edit state, viewer, "dump", dump, result, dump.received_at))
}

pub fn samples_at(times: [Int], value: F64) -> List<Sample> {
  times.map(time => Sample { time, value })
}

// Adds a version that has these samples in its span and in its seam. No later seam starts at it.
pub fn add_samples(edit state: State, span: Span, own: [Sample], seam: [Sample] = []) {
  ends = samples_at([span.first, span.last], 0.0)
  track = Track(series.sensor, ends[0], ends[1], own).with_seam(seam)
  dump = dump_from(every_microsecond)
  _ = history.add_version(edit state, lab_viewer(), "dump", dump, track, dump.received_at)
}

// ## Reading

// Runs a walk as a download does.
pub fn each_batch(state: State, walk: Walk, visit: fn([Sample])) {
  walk.each_batch(
    stretch => walk.lay_out(stretch),
    (layout, rest) => walk.read_batch(state, lab_viewer(), layout, rest),
    visit,
  )
}

pub fn read_version(
  state: State,
  number: Int,
  window: Span = all_time,
  sizes: Sizes = Sizes {},
  sensor: Str = "a",
) -> List<Sample> {
  walk = Walk(state, lab_viewer(), SeriesId { ..series, sensor }, number, window, sizes)
  var found = List<Sample>()
  each_batch(state, walk, batch => found.extend(batch))
  found
}

// ## Comparing

// Follows a comparison's pages to the last.
pub fn each_page(
  state: State,
  before: Int,
  after: Int,
  window: Span,
  limits: PageLimits,
  visit: fn([Difference]),
) {
  var next: Int? = window.first
  while next is some(first) {
    rest = Span { ..window, first }
    page = comparison.compare(state, lab_viewer(), series, before, after, rest, limits)
    expect page.differences.size <= limits.differences and page.next_from_us != first
    visit(page.differences)
    next = page.next_from_us
  }
}
