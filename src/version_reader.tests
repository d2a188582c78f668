// Drawn histories that are long enough to fill blocks and batches, against whole copies of each
// version. Their edges fall on and beside the ends of blocks and batches.
import server/scenarios
import ./blocks { samples_per_block }
import ./comparison { Difference, PageLimits }
import ./one_series {
  add_samples, all_time, each_batch, each_page, lab_viewer, read_version, samples_at, series,
}
import ./scenes { TestHub, start_lab_with_hub, with_server }
import ./texts { dump_with, sheet_with }

type Units = Int where 0 <= it <= 2
type Nudge = Int where -1 <= it <= 1

data Length { units: Units, nudge: Nudge }

fn Length.of(self, unit: Int) -> Int { max(@units * unit + @nudge, 0) }

// A dump has samples for `run` steps from `first`. It may then have a gap, and one more sample.
data Upload { first: Length, run: Length, gap: Nudge? }

// Paints the dump over a version that has a value, or none, for each step. Returns its first and
// last steps.
fn Upload.paint(self, edit values: List<F64?>, unit: Int, value_at: fn(Int) -> F64) -> (Int, Int) {
  (first, run_end) = (@first.of(unit), @first.of(unit) + @run.of(unit))
  last = if @gap is some(nudge) { run_end + 3 + nudge } else { run_end }
  values.grow_to(last + 1, none)
  for step in first..=last {
    values[step] = if step <= run_end or step == last { value_at(step) } else { none }
  }

  (first, last)
}

fn samples_between(values: [F64?], first: Int, last: Int) -> List<Sample> {
  var found = List<Sample>()
  for time in first..=last {
    if values.get(time) is some(some(value)) { found.push(Sample { time, value }) }
  }

  found
}

// Saves the uploads as versions, in which no two samples have the same value.
fn saved(uploads: [Upload]) -> (State, List<List<F64?>>) {
  var state = State(), copies = List<List<F64?>>(), values = List<F64?>()
  for at, upload in uploads {
    (first, last) = upload.paint(edit values, samples_per_block, step => F64(step * 10 + at))
    add_samples(edit state, Span { first, last }, samples_between(values, first, last))
    copies.push(values)
  }

  (state, copies)
}

test "a version has its seam's samples in its holes, and the earlier samples between them" {
  var state = State()
  add_samples(edit state, Span { first: 2, last: 9 }, samples_at([2, 4, 9], 1.0))
  seam = samples_at([0, 1, 3], 2.0)
  add_samples(edit state, Span { first: 5, last: 5 }, samples_at([5], 2.0), seam)

  found = read_version(state, 2)
  expect found.map(sample => sample.time) == [0, 1, 2, 3, 4, 5, 9]
  expect found.map(sample => sample.value) == [2.0, 2.0, 1.0, 2.0, 1.0, 2.0, 1.0]
}

type Tick = Int where 0 <= it < 12

// It has samples at any times up to the end of its span, whether or not they were holes.
data Careless { ends: (Tick, Tick), times: List<Tick> }

test "a seam replaces no sample, whatever was stored for it" (dumps: [Careless; 6], size: Tick) {
  window = Span { first: 0, last: 11 }
  var state = State(), values = List<F64?>.filled(12, none)
  for at, dump in dumps {
    span = Span { first: min(dump.ends.0, dump.ends.1), last: max(dump.ends.0, dump.ends.1) }
    made = samples_at(Set.of(dump.times).keys().sorted(), F64(at))
    (own, seam) = (made.filter(it => span.has(it.time)), made.filter(it => it.time < span.first))
    add_samples(edit state, span, own, seam)

    for time in span.first..=span.last { values[time] = none }
    for sample in seam + own { values[sample.time] = values[sample.time] else sample.value }

    walk = Walk(state, lab_viewer(), series, at + 1, window, Sizes { batch: size + 1 })
    var unread = samples_between(values, 0, 11)
    each_batch(state, walk, batch => {
      expect batch == unread.first_items(size + 1)
      unread.remove_range(0, batch.size)
    })

    expect unread.is_empty()
  }
}

test "every version reads back in batches, through any window" (
  uploads: [Upload; 4],
  from: Length,
  length: Length,
  batch_size: Length,
) {
  (state, copies) = saved(uploads)
  first = from.of(samples_per_block)
  window = Span { first, last: first + 2 * length.of(samples_per_block) }
  size = samples_per_block / 2 + batch_size.of(samples_per_block / 2)
  sizes = Sizes { batch: size, stretch: each(1, ends_per_stretch) }
  for at, values in copies {
    found = read_version(state, at + 1, window, sizes)
    expect found == samples_between(values, window.first, window.last)
  }
}

test "a comparison of long versions has every difference once" (
  uploads: [Upload; 4],
  page: Length,
) {
  (state, copies) = saved(uploads)
  limits = PageLimits { differences: 1000, samples: 512 + page.of(512) }
  var expected = List<Difference>(), found = List<Difference>()
  for time_us, after in copies[3] {
    before = copies[1].get(time_us) else none
    if before != after { expected.push(Difference { time_us, before, after }) }
  }

  each_page(state, 2, 4, all_time, limits, differences => found.extend(differences))
  expect found == expected
}

// Returns the time and value of each step that has one. A step is 10 µs, which is the hub's period.
fn timed(values: [F64?], first: Int, last: Int) -> List<(Int, Int)> {
  samples_between(values, first, last).map(sample => {
    (sample.time * 10, sample.value.to_int() else panic("the values are whole numbers"))
  })
}

test "the sheets that an analyst downloads match a copy of each version" (uploads: [Upload; 3])
    with scenarios {
  set_time_limit(5m)
  with_server(() => {
    lab = start_lab_with_hub("ann", TestHub { period_us: 10, tolerance_us: 0, max_gap_us: 10 })
    var sheets = List<Text>(), values = List<F64?>()
    for at, upload in uploads {
      // A sheet's batches have 10,000 samples.
      (first, last) = upload.paint(edit values, 5000, step => F64(step * 10 + at))
      _ = lab.align(dump_with(timed(values, first, last)))
      sheets.push(sheet_with(timed(values, 0, values.size)))
    }

    for at, sheet in sheets { expect lab.sheet(at + 1) == sheet }
  })
}
