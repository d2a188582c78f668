// Drawn uploads, against a plain version of the rules that keeps a whole copy of each series.
import ./one_series { add_dump, every_microsecond, read_version }
import ./resample { Grid }

type Tick = Int where 0 <= it < 24
type Length = Int where 1 <= it <= 24

data Reading { time: Tick, value: i8 }

// The hub's clock is perfect. It had these settings when the dump arrived.
data Upload {
  sensor: Bool,
  first: Reading,
  more: List<Reading>,
  max_seam: Length?,
  max_gap: Length?,
}

// Of those at one time, the last is kept.
fn Upload.readings(self) -> List<Sample> {
  var by_time = Map<Int, F64>()
  for reading in [@first] + @more.first_items(2) { by_time[reading.time] = F64(reading.value) }
  by_time.map((time, value) => Sample { time, value }).sorted_by(sample => sample.time)
}

fn Upload.last(self) -> Sample { @readings().last() else panic("it has a first reading") }

fn Upload.spans(self, time: Int) -> Bool { @readings()[0].time <= time <= @last().time }

fn Upload.overlaps(self, other: Upload) -> Bool {
  @sensor == other.sensor
    and List.filled_by(24, time => @spans(time) and other.spans(time)).has(true)
}

fn Upload.text(self) -> Text {
  "sync,0,0\nsync,99,99\n"
    + @readings().map(it => "reading,{it.time},{@sensor},{it.value}\n").join("")
}

fn on_line(from: Sample, to: Sample, time: Int) -> F64 {
  (from.value * F64(to.time - time) + to.value * F64(time - from.time)) / F64(to.time - from.time)
}

// Applies the upload to a copy of its series, and returns how many samples it made.
fn Upload.paint(self, edit values: List<F64?>, earlier: [Upload], period: Int) -> Int {
  readings = @readings()
  var count = 0
  for time in readings[0].time..=@last().time {
    before = readings.last_where(it => it.time <= time) else continue
    after = readings.first_where(it => it.time >= time) else continue
    values[time] = none
    if time % period != 0 or after.time - before.time > (@max_gap else 24) { continue }
    values[time] = if before.time == time { before.value } else { on_line(before, after, time) }
    count += 1
  }

  candidates = List
    .filled_by(earlier.size, at => at)
    .filter(at => earlier[at].sensor == @sensor and earlier[at].last().time < readings[0].time)
  chosen = candidates.max_by(at => (earlier[at].last().time, at)) else return count
  closest = earlier[chosen]
  if earlier[chosen + 1..].any(later => later.overlaps(closest)) { return count }

  length = readings[0].time - closest.last().time
  if closest.max_seam is none or length > (@max_seam else 0) or length > (@max_gap else 24) {
    return count
  }

  for time in closest.last().time + 1..readings[0].time {
    if time % period == 0 and values[time] is none {
      values[time] = on_line(closest.last(), readings[0], time)
      count += 1
    }
  }

  count
}

// Returns the upload's track and its version's number.
fn Upload.add_to(self, edit state: State, period: Interval = 1) -> (Track, Int) {
  grid = Grid { period, max_gap: @max_gap.map(gap => gap) }
  hub = Hub { grid, tolerance: 0, max_seam: @max_seam.map(length => length) }
  (result, :aligned(saved)) = add_dump(edit state, @text(), hub) else panic("the lab has room")
  (result.tracks[0], saved.versions[0].version)
}

test "it matches a plain version of the rules" (uploads: [Upload; 12]) {
  period = each(1, 3)
  var state = State(), copies = Map<Bool, List<F64?>>()
  for at, upload in uploads {
    edit values = copies.get_or_insert(upload.sensor, List<F64?>.filled(24, none))
    (track, number) = upload.add_to(edit state, period)
    expect track.samples.size == upload.paint(edit values, uploads[..at], period)

    found = read_version(state, number, sensor: track.sensor)
    expect found.size == values.count(value => value is not none)
    for sample in found {
      expect values[sample.time] is some(value) and (sample.value - value).abs() < 1e-12
    }
  }
}

test "outside its span, a dump keeps every sample and only adds close, modest ones" (
  uploads: [Upload; 12],
) {
  var state = State()
  for at, upload in uploads {
    (track, number) = upload.add_to(edit state)
    after =
      read_version(state, number, sensor: track.sensor).filter(it => not track.span.has(it.time))
    before = if number > 1 { read_version(state, number - 1, sensor: track.sensor) } else { [] }
    expect before.all(sample => track.span.has(sample.time) or after.has(sample))

    sent = uploads[..at + 1].filter(it => it.sensor == upload.sensor).flat_map(it => it.readings())
    for added in after.filter(sample => not before.has(sample)) {
      expect 0 < track.span.first - added.time < (upload.max_seam else 0)
      expect sent.any(it => it.value <= added.value) and sent.any(it => it.value >= added.value)
    }
  }
}

test "once a dump has been overlapped, its values make no difference to any new sample" (
  before: [Upload; 3],
  faulty: Upload,
  after: [Upload; 8],
) {
  other_values = Upload {
    ..faulty,
    first: Reading { ..faulty.first, value: ~faulty.first.value },
    more: faulty.more.map(it => Reading { ..it, value: ~it.value }),
  }

  made = [faulty, other_values].map(sent => {
    var state = State()
    for upload in before { _ = upload.add_to(edit state) }
    _ = sent.add_to(edit state)
    after.map(upload => upload.add_to(edit state).0.samples)
  })

  if after.find_where(it => it.overlaps(faulty)) is some(repair) {
    expect made[0][repair..] == made[1][repair..]
  }
}

test "all of a dump's seams and its own samples share one limit" {
  hub = Hub { ..every_microsecond, max_seam: 1_000_000 }
  var state = State()
  _ = add_dump(edit state, "sync,0,0\nsync,1,1\nreading,0,a,1\nreading,0,b,1\n", hub)

  last = each(1_000_000, 1_000_001)
  contents = "sync,0,0\nsync,1,1\nreading,1000000,a,1\nreading,500000,b,1\nreading,{last},b,1\n"
  if last == 1_000_000 {
    expect add_dump(edit state, contents, hub).0.sample_count() == 2_000_000
  } else {
    expect add_dump(edit state, contents, hub) fails Failure { reason: :too_many_samples, .. }
  }
}
