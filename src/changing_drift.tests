// A hub that declares `segment_us` has a line fitted to each segment of a dump.
import tasks
import server/scenarios { kill, set_disk_fault, start }
import ./scenes { TestHub, start_lab_with_hub, with_server }
import ./texts { reading_lines, sheet_with, sync_lines }

with scenarios

const with_segments = TestHub { segment_us: 2000 }
const one_reading = reading_lines([(0, 1)])

fn even_to(end: Int) -> List<(Int, Int)> {
  List.filled_by(end / 1000 + 1, i => (i * 1000, i * 1000))
}

// The clock runs a quarter faster from the third pulse on.
const speeds_up = sync_lines([(0, 0), (1000, 1000), (2000, 2000), (3000, 2800), (4000, 3600)])
  + reading_lines([(0, 0), (2000, 2000), (4000, 4000)])

// The second line is 4 later than the first.
const lines_disagree = sync_lines([(0, 0), (1000, 1000), (2000, 2000), (3000, 3008), (4000, 4000)])
  + [500, 1000, 1125, 1500, 2000, 4500].map(time => reading_lines([(time, 1)], "s{time}")).join("")

test "a clock that changes its rate is followed, but only if its hub has segments" {
  with_server(() => {
    lab = start_lab_with_hub("ann", with_segments)
    expect lab.align(speeds_up).json_at("versions") == `[{"sensor":"a","version":1,"samples":37}]`
    sheet = lab.sheet(1)
    expect sheet.starts_with("time_us,value\r\n0,0\r\n") and sheet.ends_with("\n3600,4000\r\n")
    expect sheet.contains("\n1900,1900\r\n2000,2000\r\n2100,2125\r\n")
      and sheet.contains("\n2800,3000\r")

    lab.set_hub(TestHub {})
    refused = lab.align(speeds_up)
    expect refused.text_at("failure.code") == "pulse_misses"
    expect refused.int_at("failure.pulse.number") == 4
  })
}

test "a waiting dump keeps the segments that it arrived with, even after a restart" {
  with_server(() => {
    lab = start_lab_with_hub("ann", with_segments)
    set_disk_fault(:slow(100ms))
    ids = tasks.map_index(6, _ => lab.upload(speeds_up))
    lab.set_hub(TestHub {})
    expect lab.manager.get("{lab.path}/dumps").text_at("items.0.status") == "waiting"

    kill()
    start([])
    expect ids.all(id => lab.outcome(id).text_at("status") == "aligned")
  })
}

test "readings on a bridge are moved from one line to the next" {
  with_server(() => {
    lab = start_lab_with_hub("ann", with_segments)
    expect lab.align(lines_disagree).int_at("clock.worst_error_us") == 4
    starts = [500, 1000, 1125, 1500, 2000, 4500].map(time => {
      lab.manager.get("{lab.path}/series/h/s{time}/versions").int_at("items.0.from_us")
    })

    expect starts == [500, 1000, 1126, 1502, 2004, 4504]
  })
}

test "a bridge that doesn't run forward fails the dump" {
  // It ends at 1996.
  dumps = [1995, 1996].map(x => {
    sync_lines([(0, 0), (x, x), (2000, 2000), (3000, 2992), (4000, 4000)]) + one_reading
  })

  with_server(() => {
    lab = start_lab_with_hub("ann", with_segments)
    expect lab.align(dumps[0]).text_at("status") == "aligned"
    expect lab.align(dumps[1]).text_at("failure.code") == "clock_reversed"
  })
}

test "clock_reversed says what's wrong, whether or not the reference times advance" {
  (length, pulses): (Int, List<(Int, Int)>) = each(
    (1000, [(0, 0), (998, 1000), (1000, 1001), (2000, 1994), (3000, 3001)]),
    (1000, [(0, 100), (100, 0)]),
    (2000, [(0, 0), (1996, 1996), (2000, 2000), (3000, 2992), (4000, 4000)]),
  )

  with_server(() => {
    lab = start_lab_with_hub("ann", TestHub { segment_us: length })
    refused = lab.align(sync_lines(pulses) + one_reading)
    expect refused.text_at("failure.code") == "clock_reversed"
    expect refused.text_at("failure.message") == "the corrected time doesn't run forward"
    expect lab.manager.get("{lab.path}/series").int_at("items.size") == 0
  })
}

test "the earliest segment that no line fits names a pulse, and gives two others of its own" {
  (wrong, named, first, last): (List<Int>, Int, Int, Int) =
    each(([7], 7, 5, 9), ([2, 7], 2, 1, 5), ([5], 5, 1, 4))
  var pulses = even_to(8000)
  for number in wrong { pulses[number - 1].1 = pulses[number - 1].0 + 50 }
  with_server(() => {
    lab = start_lab_with_hub("ann", TestHub { segment_us: 4000 })
    refused = lab.align(sync_lines(pulses) + one_reading)
    expect refused.text_at("failure.code") == "pulse_misses"
    expect refused.int_at("failure.pulse.number") == named
      and refused.int_at("failure.line") == named
    expect [0, 1].all(at => first <= refused.int_at("failure.conflicts_with.{at}.number") <= last)
    expect lab.manager.get("{lab.path}/series").int_at("items.size") == 0
  })
}

test "each segment's line is held to the limit on drift" {
  with_server(() => {
    lab = start_lab_with_hub("ann", TestHub { ..with_segments, max_drift_ppm: 250_000 })
    expect lab.align(speeds_up).text_at("status") == "aligned"

    lab.set_hub(TestHub { ..with_segments, max_drift_ppm: 249_999 })
    refused = lab.align(speeds_up)
    expect refused.text_at("failure.code") == "drift_too_large"
    expect refused.json_at("failure.drift_ppm") == "250000"
  })
}

test "a bridge may be steep, and a reading's distance is from the dump's outer pulses" {
  with_server(() => {
    hub = TestHub { ..with_segments, max_drift_ppm: 0, max_extrapolation_us: 500 }
    lab = start_lab_with_hub("ann", hub)
    expect lab.align(lines_disagree).text_at("status") == "aligned"

    lab.set_hub(TestHub { ..hub, max_extrapolation_us: 499 })
    refused = lab.align(lines_disagree)
    expect refused.text_at("failure.code") == "reading_too_far"
      and refused.int_at("failure.line") == 11
  })
}

// ## The report

test "the clock lists each segment, and reads the same after a restart" {
  clock = `{"pulses":5,"drift_ppm":250000,"worst_error_us":0,"segments":[`
    + `{"first_pulse":1,"last_pulse":3,"drift_ppm":0},`
    + `{"first_pulse":3,"last_pulse":5,"drift_ppm":250000}]}`
  with_server(() => {
    lab = start_lab_with_hub("ann", with_segments)
    aligned = lab.align(speeds_up)
    expect aligned.json_at("clock") == clock

    kill()
    start([])
    expect lab.outcome(aligned.text_at("id")).body == aligned.body
  })
}

test "one segment is listed too, but only if the hub has the setting" {
  with_server(() => {
    lab = start_lab_with_hub("ann", with_segments)
    expect lab.align(sync_lines(even_to(1000)) + one_reading).json_at("clock.segments")
      == `[{"first_pulse":1,"last_pulse":2,"drift_ppm":0}]`

    lab.set_hub(TestHub {})
    expect lab.align(sync_lines(even_to(6000)) + one_reading).json_at("clock")
      == `{"pulses":7,"drift_ppm":0,"worst_error_us":0}`
  })
}

test "a dump may have 1,000 segments, and no more" {
  with_server(() => {
    lab = start_lab_with_hub("ann", TestHub { segment_us: 1 })
    aligned = lab.align(sync_lines(even_to(2_001_000)) + one_reading)
    expect aligned.int_at("clock.segments.size") == 1000
    expect aligned.json_at("clock.segments.999")
      == `{"first_pulse":1999,"last_pulse":2002,"drift_ppm":0}`
    expect lab.align(sync_lines(even_to(2_002_000)) + one_reading).text_at("failure.code")
      == "too_many_segments"
  })
}

test "a day of a clock that keeps speeding up is aligned by the hour, and loses no sample" {
  today = 1_800_000_000_000_000
  pulses = List.filled_by(1441, i => (60_000_000 * i + i * i, today + 60_000_000 * i))
  day = sync_lines(pulses) + reading_lines(pulses.map(((hub_time, _)) => (hub_time, 20)))
  sheet = sheet_with(List.filled_by(86_400, i => (today + (i + 1) * 1_000_000, 20)))
  hub = TestHub { period_us: 1_000_000, tolerance_us: 500, segment_us: 3_600_000_000 }
  with_server(() => {
    lab = start_lab_with_hub("ann", hub)
    aligned = lab.align(day)
    expect aligned.int_at("clock.segments.size") == 24
      and aligned.int_at("clock.worst_error_us") == 450
    expect aligned.json_at("clock.segments.0") == `{"first_pulse":1,"last_pulse":61,"drift_ppm":1}`
    expect aligned.json_at("clock.segments.23")
      == `{"first_pulse":1381,"last_pulse":1441,"drift_ppm":47}`
    expect lab.sheet(1) == sheet
  })
}
