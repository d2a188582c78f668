// What it costs to read a series or add to it, whatever its history. Time is counted in steps,
// which are the same on every machine.
import runtime
import tasks
import ./comparison { PageLimits }
import ./layout { ends_per_stretch }
import ./one_series { add_dump, add_samples, all_time, each_batch, each_page, lab_viewer, series }
import ./resample { Grid }
import ./samples { Sample, Span, max_time }
import ./state { Hub, State }
import ./texts { dump_with }
import ./version_reader { Sizes, Walk }

fn steps_of(work: fn()) -> Int {
  before = runtime.read(:test_steps) else panic("a test counts its steps")
  work()
  (runtime.read(:test_steps) else panic("a test counts its steps")) - before
}

// Adds a dump with readings at these times, from a hub whose seams may have any length.
fn add_readings(edit state: State, times: [Int], grid: Grid) {
  hub = Hub { grid, tolerance: 0, max_seam: max_time }
  _ = add_dump(edit state, dump_with(times.map(time => (time, 1))), hub)
}

// These keep nothing that they read, so they take just the memory that a request does.
fn count_samples(state: State, number: Int, window: Span, ends: Size = ends_per_stretch) -> Int {
  walk = Walk(state, lab_viewer(), series, number, window, Sizes { stretch: ends })
  var count = 0
  each_batch(state, walk, batch => count += batch.size)
  count
}

fn count_differences(
  state: State,
  before: Int,
  after: Int,
  window: Span,
  ends: Size = ends_per_stretch,
) -> Int {
  limits = PageLimits { differences: 100_000, stretch: ends }
  var count = 0
  each_page(state, before, after, window, limits, page => count += page.size)
  count
}

type Run = Int where 1 <= it <= 8

// Runs of readings and gaps of these lengths repeat all the way through the seam.
test "a seam that filled many gaps costs about what as many ordinary samples do" (
  pattern: [(Run, Run); 3],
) {
  (size, grid) = (20_000, Grid { period: 1 })
  var times = List<Int>(), next = 1
  while next < size {
    for (readings, gap) in pattern {
      for time in next + gap..min(next + gap + readings, size) { times.push(time) }
      next += gap + readings
    }
  }

  var filled = State(), ordinary = State()
  for dump in [[0], times + [size]] { add_readings(edit filled, dump, Grid { ..grid, max_gap: 1 }) }
  add_readings(edit filled, [size], grid)
  for _ in 0..3 { add_readings(edit ordinary, [0, size], grid) }

  window = each(all_time, Span { first: 500, last: 502 })
  sheets = [copy filled, copy ordinary].map(state => steps_of(() => {
    expect count_samples(state, 3, window) == min(window.last, size) - window.first + 1
  }))

  comparisons = [copy filled, copy ordinary].map(state => steps_of(() => {
    _ = count_differences(state, 2, 3, window)
  }))

  expect sheets[0] < 10 * sheets[1]
  expect comparisons[0] < 10 * comparisons[1]
  expect steps_of(() => add_readings(edit filled, [size], grid))
    < 10 * steps_of(() => add_readings(edit ordinary, [0, size], grid))
}

// These tests have a share of the versions that a lab may, and the same share of a request's
// memory. slow/long_series.stet has them all.
const max_versions = 1_000_000
const request_memory = 256 << 20

test "the latest versions of a long series can be compared" {
  set_time_limit(5m)
  (versions, request_limits) = (max_versions / 10, tasks.Limits { memory: request_memory / 10 })
  var state = State()
  for minute in 0..versions {
    add_readings(edit state, [minute * 60 + 5, minute * 60 + 55], Grid { period: 10 })
  }

  count = tasks.isolated(limits: request_limits, () => {
    count_differences(state, versions - 1, versions, all_time)
  })

  expect count == 6
}

type Stride = Int where -8 <= it <= 8

// Each dump's ends are this much later than those of the one before, so dumps may be apart, overlap
// or nest, in either order.
data Shape { strides: (Stride, Stride), has_samples: Bool, has_seams: Bool }

fn Shape.add_to(self, edit state: State, at: Int) {
  ends = [@strides.0, @strides.1].map(stride => max_versions + stride * at).sorted()
  (span, value) = (Span { first: ends[0], last: ends[1] }, F64(at))
  own: List<Sample> = if @has_samples { [Sample { time: span.last, value }] } else { [] }
  seam: List<Sample> = if @has_seams { [Sample { time: span.first - 2, value }] } else { [] }
  add_samples(edit state, span, own, seam)
}

test "a long series of any shape is read and compared within a request's memory" (shape: Shape) {
  set_time_limit(2m)
  (versions, ends) = (max_versions / 100, ends_per_stretch / 100)
  request_limits = tasks.Limits { memory: request_memory / 100 }
  var state = State()
  add_samples(edit state, all_time, [])
  for at in 1..versions { shape.add_to(edit state, at) }

  (in_sheet, since_first) = tasks.isolated(limits: request_limits, () => {
    _ = count_differences(state, versions - 1, versions, all_time, ends)
    (
      count_samples(state, versions, all_time, ends),
      count_differences(state, 1, versions, all_time, ends),
    )
  })

  // The first version has no samples.
  expect in_sheet == since_first
}
