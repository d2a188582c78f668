// A hub that declares `segment_us` has a line fitted to each segment of a dump.
import json
import tasks
import server/scenarios { kill, set_disk_fault, start }
import ./scenes { TestLab, start_lab, with_server }

with scenarios

// Declares the hub "h", with these settings as well as its period and its tolerance.
fn TestLab.set(self, settings: [(Str, Int)]) {
  var hub = json.object().put("period_us", 100).put("tolerance_us", 5)
  for (name, value) in settings { hub = hub.put(name, value) }
  expect @declare_hub("h", hub.finish()).status() == 200
}

fn start_lab_with_segments(length: Int) -> TestLab {
  lab = start_lab("ann")
  lab.set([("segment_us", length)])
  lab
}

// Each pulse is a hub time and a reference time.
fn dump_with(pulses: [(Int, Int)], readings: Str = "reading,0,temp,1\n") -> Text {
  pulses.map(((hub_time, reference_time)) => "sync,{hub_time},{reference_time}\n").join("")
    + readings
}

fn even_to(end: Int) -> List<(Int, Int)> {
  List.filled_by(end / 1000 + 1, i => (i * 1000, i * 1000))
}

fn TestLab.temp_sheet(self) -> Text { @manager.get("{@path}/series/h/temp/versions/1/sheet").body }

// The clock runs a quarter faster from the third pulse on.
const speeds_up = dump_with(
  [(0, 0), (1000, 1000), (2000, 2000), (3000, 2800), (4000, 3600)],
  "reading,0,temp,0\nreading,2000,temp,2000\nreading,4000,temp,4000\n",
)

// The second line is 4 later than the first.
const lines_disagree = dump_with(
  [(0, 0), (1000, 1000), (2000, 2000), (3000, 3008), (4000, 4000)],
  [500, 1000, 1125, 1500, 2000, 4500].map(time => "reading,{time},s{time},1\n").join(""),
)

test "a clock that changes its rate is followed, but only if its hub has segments" {
  with_server(() => {
    lab = start_lab_with_segments(2000)
    expect lab.align(speeds_up).json_at("versions")
      == `[{"sensor":"temp","version":1,"samples":37}]`
    sheet = lab.temp_sheet()
    expect sheet.starts_with("time_us,value\r\n0,0\r\n") and sheet.ends_with("\n3600,4000\r\n")
    expect sheet.contains("\n1900,1900\r\n2000,2000\r\n2100,2125\r\n")
      and sheet.contains("\n2800,3000\r")

    lab.set([])
    refused = lab.align(speeds_up)
    expect refused.text_at("failure.code") == "pulse_misses"
    expect refused.int_at("failure.pulse.number") == 4
  })
}

test "a waiting dump keeps the segments that it arrived with, even after a restart" {
  with_server(() => {
    lab = start_lab_with_segments(2000)
    set_disk_fault(:slow(100ms))
    ids = tasks.map_index(6, _ => lab.upload(speeds_up))
    lab.set([])
    expect lab.manager.get("{lab.path}/dumps").text_at("items.0.status") == "waiting"

    kill()
    start([])
    expect ids.all(id => lab.outcome(id).text_at("status") == "aligned")
  })
}

test "readings on a bridge are moved from one line to the next" {
  with_server(() => {
    lab = start_lab_with_segments(2000)
    expect lab.align(lines_disagree).int_at("clock.worst_error_us") == 4
    starts = [500, 1000, 1125, 1500, 2000, 4500].map(time => {
      lab.manager.get("{lab.path}/series/h/s{time}/versions").int_at("items.0.from_us")
    })

    expect starts == [500, 1000, 1126, 1502, 2004, 4504]
  })
}

test "a bridge that doesn't run forward fails the dump" {
  // It ends at 1996.
  dumps =
    [1995, 1996].map(x => dump_with([(0, 0), (x, x), (2000, 2000), (3000, 2992), (4000, 4000)]))
  with_server(() => {
    lab = start_lab_with_segments(2000)
    expect lab.align(dumps[0]).text_at("status") == "aligned"
    expect lab.align(dumps[1]).text_at("failure.code") == "clock_reversed"
  })
}

test "clock_reversed says what's wrong, whether or not the reference times advance" {
  (length, pulses): (Int, List<(Int, Int)>) = each(
    (1000, [(0, 0), (998, 1000), (1000, 1001), (2000, 1994), (3000, 3001)]),
    (1000, [(0, 100), (100, 0)]),
    (2000, [(0, 0), (1996, 1996), (2000, 2000), (3000, 2992), (4000, 4000)]),
  )

  with_server(() => {
    lab = start_lab_with_segments(length)
    refused = lab.align(dump_with(pulses))
    expect refused.text_at("failure.code") == "clock_reversed"
    expect refused.text_at("failure.message") == "the corrected time doesn't run forward"
    expect lab.manager.get("{lab.path}/series").int_at("items.size") == 0
  })
}

test "the earliest segment that no line fits names a pulse, and gives two others of its own" {
  (wrong, named, first, last): (List<Int>, Int, Int, Int) =
    each(([7], 7, 5, 9), ([2, 7], 2, 1, 5), ([5], 5, 1, 4))
  var pulses = even_to(8000)
  for number in wrong { pulses[number - 1].1 = pulses[number - 1].0 + 50 }
  with_server(() => {
    lab = start_lab_with_segments(4000)
    refused = lab.align(dump_with(pulses))
    expect refused.text_at("failure.code") == "pulse_misses"
    expect refused.int_at("failure.pulse.number") == named
      and refused.int_at("failure.line") == named
    expect [0, 1].all(at => first <= refused.int_at("failure.conflicts_with.{at}.number") <= last)
    expect lab.manager.get("{lab.path}/series").int_at("items.size") == 0
  })
}

test "each segment's line is held to the limit on drift" {
  with_server(() => {
    lab = start_lab("ann")
    lab.set([("segment_us", 2000), ("max_drift_ppm", 250_000)])
    expect lab.align(speeds_up).text_at("status") == "aligned"

    lab.set([("segment_us", 2000), ("max_drift_ppm", 249_999)])
    refused = lab.align(speeds_up)
    expect refused.text_at("failure.code") == "drift_too_large"
    expect refused.json_at("failure.drift_ppm") == "250000"
  })
}

test "a bridge may be steep, and a reading's distance is from the dump's outer pulses" {
  with_server(() => {
    lab = start_lab("ann")
    lab.set([("segment_us", 2000), ("max_drift_ppm", 0), ("max_extrapolation_us", 500)])
    expect lab.align(lines_disagree).text_at("status") == "aligned"

    lab.set([("segment_us", 2000), ("max_drift_ppm", 0), ("max_extrapolation_us", 499)])
    refused = lab.align(lines_disagree)
    expect refused.text_at("failure.code") == "reading_too_far"
      and refused.int_at("failure.line") == 11
  })
}

// ## The report

test "the clock lists each segment, and reads the same after a restart" {
  clock = `{"pulses":5,"drift_ppm":250000,"worst_error_us":0,"segments":[`
    + `{"first_pulse":1,"last_pulse":3,"drift_ppm":0},`
    + `{"first_pulse":3,"last_pulse":5,"drift_ppm":250000}]}`
  with_server(() => {
    lab = start_lab_with_segments(2000)
    aligned = lab.align(speeds_up)
    expect aligned.json_at("clock") == clock

    kill()
    start([])
    expect lab.outcome(aligned.text_at("id")).body == aligned.body
  })
}

test "one segment is listed too, but only if the hub has the setting" {
  with_server(() => {
    lab = start_lab_with_segments(2000)
    expect lab.align(dump_with(even_to(1000))).json_at("clock.segments")
      == `[{"first_pulse":1,"last_pulse":2,"drift_ppm":0}]`

    lab.set([])
    expect lab.align(dump_with(even_to(6000))).json_at("clock")
      == `{"pulses":7,"drift_ppm":0,"worst_error_us":0}`
  })
}

test "a dump may have 1,000 segments, and no more" {
  with_server(() => {
    lab = start_lab_with_segments(1)
    aligned = lab.align(dump_with(even_to(2_001_000)))
    expect aligned.int_at("clock.segments.size") == 1000
    expect aligned.json_at("clock.segments.999")
      == `{"first_pulse":1999,"last_pulse":2002,"drift_ppm":0}`
    expect lab.align(dump_with(even_to(2_002_000))).text_at("failure.code") == "too_many_segments"
  })
}

test "a day of a clock that keeps speeding up is aligned by the hour, and loses no sample" {
  today = 1_800_000_000_000_000
  var day = "", readings = "", sheet = "time_us,value\r\n"
  for i in 0..=1440 {
    day.add("sync,{60_000_000 * i + i * i},{today + 60_000_000 * i}\n")
    readings.add("reading,{60_000_000 * i + i * i},temp,20\n")
  }

  for second in 1..=86_400 { sheet.add("{today + second * 1_000_000},20\r\n") }

  with_server(() => {
    lab = start_lab("ann")
    _ = lab.declare_hub("h", `{"period_us":1000000,"tolerance_us":500,"segment_us":3600000000}`)
    aligned = lab.align(day + readings)
    expect aligned.int_at("clock.segments.size") == 24
      and aligned.int_at("clock.worst_error_us") == 450
    expect aligned.json_at("clock.segments.0") == `{"first_pulse":1,"last_pulse":61,"drift_ppm":1}`
    expect aligned.json_at("clock.segments.23")
      == `{"first_pulse":1381,"last_pulse":1441,"drift_ppm":47}`
    expect lab.temp_sheet() == sheet
  })
}
