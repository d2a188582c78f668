// A hub that declares `max_seam_us` has the seams between its dumps filled.
import json
import tasks
import server/scenarios { Reply, kill, set_disk_fault, start, wait }
import ./samples { max_time }
import ./scenes { TestLab, start_lab, with_server }

with scenarios

// Declares the hub "h", with these settings as well as its period and its tolerance.
fn TestLab.set(self, settings: [(Str, Int)], period: Int = 100) {
  var hub = json.object().put("period_us", period).put("tolerance_us", 5)
  for (name, value) in settings { hub = hub.put(name, value) }
  expect @declare_hub("h", hub.finish()).status() == 200
}

fn start_lab_with_seams(max_seam: Int = 250, period: Int = 100) -> TestLab {
  lab = start_lab("ann")
  lab.set([("max_seam_us", max_seam)], period)
  lab
}

// Each reading is a hub time and a value.
fn dump_with(readings: [(Int, Int)], pulses: Str = "sync,0,0\nsync,10000,10000\n") -> Text {
  pulses + readings.map(((time, value)) => "reading,{time},temp,{value}\n").join("")
}

const a = dump_with([(0, 0), (140, 14), (280, 28)])
const b = dump_with([(330, 78), (500, 95)])
const a_samples: List<(Int, Int)> = [(0, 0), (100, 10), (200, 20)]
const b_samples: List<(Int, Int)> = [(300, 48), (400, 85), (500, 95)]

// Sends the dumps one after another, and returns what became of the last.
fn TestLab.send(self, dumps: [Str]) -> Reply {
  ids = dumps.map(dump => @upload(dump))
  @outcome(ids[ids.size - 1])
}

fn TestLab.temp(self, path: Str) -> Reply { @manager.get("{@path}/series/h/temp/{path}") }

fn csv_of(samples: [(Int, Int)]) -> Text {
  "time_us,value\r\n" + samples.map(((time, value)) => "{time},{value}\r\n").join("")
}

// Expects the dump to have made this many samples of temp, and a version that has all of these.
fn TestLab.expect_made(self, dump: Reply, count: Int, samples: [(Int, Int)]) {
  expect dump.int_at("versions.0.samples") == count
  expect @temp("versions").int_at("items.0.samples") == count
  expect @temp("versions/{dump.int_at("versions.0.version")}/sheet").body == csv_of(samples)
}

test "the sample between two dumps is in the later one's version, even after a restart" {
  restarts = each(false, true)
  with_server(() => {
    lab = start_lab_with_seams()
    _ = lab.align(a)
    if restarts {
      kill()
      start([])
    }

    lab.expect_made(lab.align(b), 3, a_samples + b_samples)
    expect lab.temp("versions/1/sheet").body == csv_of(a_samples)
    expect lab.temp("versions/2/sheet?from_us=300&to_us=300").body == csv_of([(300, 48)])
    added =
      b_samples.map(((time, value)) => "\{\"time_us\":{time},\"before\":null,\"after\":{value}}")
    expect lab.temp("compare?before=1&after=2").json_at("differences") == "[{added.join(",")}]"

    versions = lab.temp("versions")
    expect versions.int_at("items.0.from_us") == 330 and versions.int_at("items.0.to_us") == 500
  })
}

test "a seam is filled up to the hub's max_seam_us and max_gap_us, and no further" {
  (first, max_gap, is_filled) =
    each((530, 0, true), (530, 250, true), (530, 249, false), (531, 0, false))
  with_server(() => {
    lab = start_lab_with_seams()
    if max_gap > 0 { lab.set([("max_seam_us", 250), ("max_gap_us", max_gap)]) }
    var added: List<(Int, Int)> = [(600, 85)]
    if is_filled { added = [(300, 32), (400, 52), (500, 72), (600, 85)] }
    lab.expect_made(
      lab.send([a, dump_with([(first, 78), (600, 85)])]),
      added.size,
      a_samples + added,
    )
  })
}

test "a reading on the grid at either end of a seam makes just one sample" {
  time = each(300, 400)
  with_server(() => {
    lab = start_lab_with_seams()
    made = lab.send([dump_with([(0, 0), (200, 20)]), dump_with([(time, 60)])])
    if time == 300 {
      lab.expect_made(made, 1, a_samples + [(300, 60)])
    } else {
      lab.expect_made(made, 2, a_samples + [(300, 40), (400, 60)])
    }
  })
}

test "a dump that has no sample of its own still fills its seam" {
  with_server(() => {
    lab = start_lab_with_seams()
    lab.expect_made(lab.send([a, dump_with([(330, 78)])]), 1, a_samples + [(300, 48)])
  })
}

test "a seam goes by corrected times, so it outlasts a reset of the hub's clock" {
  with_server(() => {
    lab = start_lab_with_seams()
    reset = dump_with([(30, 78), (200, 95)], "sync,0,300\nsync,10000,10300\n")
    lab.expect_made(lab.send([a, reset]), 3, a_samples + b_samples)
  })
}

test "a seam starts at the closest aligned reading of its own sensor" {
  with_server(() => {
    lab = start_lab_with_seams()
    failed = lab.send([a, dump_with([(5000, 1)]), dump_with([(290, 999)]) + "nonsense\n"])
    expect failed.text_at("failure.code") == "bad_record"
    lab.expect_made(lab.align(b + "reading,400,hum,7\n"), 3, a_samples + b_samples + [(5000, 1)])
    expect lab.temp("versions").int_at("items.0.version") == 3
    expect lab.manager.get("{lab.path}/series/h/hum/versions/1/sheet").body == csv_of([(400, 7)])
  })
}

test "a dump fills nothing after its own last reading" {
  with_server(() => {
    lab = start_lab_with_seams()
    lab.expect_made(lab.send([b, a]), 3, a_samples + b_samples[1..])
  })
}

test "of two last readings at one time, a seam starts at the one that was sent last" {
  with_server(() => {
    lab = start_lab_with_seams()
    _ = lab.send([a, dump_with([(0, 0), (140, 14), (280, 38)]), b])
    expect lab.temp("versions/3/sheet?from_us=300&to_us=300").body == csv_of([(300, 54)])
  })
}

test "both dumps need the setting, and the later one's is the limit" {
  // The hub has no setting where one is 0.
  (earlier, later, count) = each((0, 250, 2), (250, 0, 2), (250, 1, 2), (1, 250, 3))
  with_server(() => {
    lab = start_lab("ann")
    made = [(earlier, a), (later, b)].map(((max_seam, dump)) => {
      if max_seam > 0 { lab.set([("max_seam_us", max_seam)]) } else { lab.set([]) }
      lab.align(dump)
    })

    lab.expect_made(made[1], count, a_samples + b_samples.last_items(count))
  })
}

test "a seam's samples count toward the dump's 2,000,000" {
  set_time_limit(5m)
  with_server(() => {
    lab = start_lab_with_seams(max_time, period: 1)
    _ = lab.align(dump_with([(0, 0)]))
    for time in [max_time, 2_000_001] {
      expect lab.align(dump_with([(time, 1)])).text_at("failure.code") == "too_many_samples"
    }

    expect lab.align(dump_with([(2_000_000, 1)])).json_at("versions")
      == `[{"sensor":"temp","version":2,"samples":2000000}]`
  })
}

test "a repair's seam changes none of the samples that it crosses" {
  with_server(() => {
    lab = start_lab_with_seams()
    repair = lab.send([a, b, dump_with([(450, 0), (500, 0)])])
    lab.expect_made(repair, 1, a_samples + [(300, 48), (400, 85), (500, 0)])
    resent = lab.align(dump_with([(330, 5), (500, 5)]))
    lab.expect_made(resent, 2, a_samples + [(300, 48), (400, 5), (500, 5)])
  })
}

test "a repair's seam fills a hole beside samples that it leaves alone" {
  with_server(() => {
    lab = start_lab_with_seams()
    repair = lab.send([b, a, dump_with([(480, 68), (500, 0)])])
    lab.expect_made(repair, 2, a_samples + [(300, 32), (400, 85), (500, 0)])
  })
}

// It's `a`, with a faulty last reading.
const faulty_readings: List<(Int, Int)> = [(0, 0), (140, 14), (280, 9999)]
const faulty = dump_with(faulty_readings)

test "a repaired reading doesn't come back in a seam, though the repair ends before it" {
  (damaged, repair) = each(
    (dump_with(faulty_readings, "sync,0,1\nsync,10000,10001\n"), copy a),
    (copy faulty, dump_with([(0, 0), (140, 14), (270, 27)])),
  )

  with_server(() => {
    lab = start_lab_with_seams()
    lab.expect_made(lab.send([damaged, repair, b]), 2, a_samples + b_samples[1..])
  })
}

test "a repaired reading doesn't come back in a seam across the repair's own gap" {
  with_server(() => {
    lab = start_lab("ann")
    lab.set([("max_seam_us", 250), ("max_gap_us", 300)])
    _ = lab.send([dump_with([(0, 0), (280, 9999)]), dump_with([(0, 0), (50, 5), (1000, 100)])])
    lab.expect_made(lab.align(dump_with([(450, 45), (460, 46)])), 0, [(0, 0), (1000, 100)])
  })
}

test "a seam starts at a repair that ends no earlier than the faulty dump" {
  last = each((280, 28), (290, 38))
  with_server(() => {
    lab = start_lab_with_seams()
    _ = lab.send([faulty, dump_with([(0, 0), (140, 14), last]), b])
    expect lab.temp("versions/3/sheet?from_us=300&to_us=300").body == csv_of([(300, 48)])
  })
}

test "only an aligned dump that overlaps the same sensor's span stops a seam" {
  (between, is_filled) = each(
    (dump_with([(5000, 1)]), true),
    (dump_with([]) + "reading,100,hum,1\n", true),
    (dump_with([(100, 1)]) + "nonsense\n", true),
    (dump_with([(100, 1), (200, 2)]), false),
    (dump_with([(0, 5)]), false),
  )

  with_server(() => {
    lab = start_lab_with_seams()
    version = lab.send([a, between, b]).int_at("versions.0.version")
    expect lab.temp("versions/{version}/sheet?from_us=300&to_us=300").body
      == if is_filled { csv_of([(300, 48)]) } else { csv_of([]) }
  })
}

test "a seam's sample stays when the dump that it started in is overlapped" {
  with_server(() => {
    lab = start_lab_with_seams()
    repaired: List<(Int, Int)> = [(0, 0), (100, 1), (200, 2)]
    lab.expect_made(lab.send([a, b, dump_with(repaired[1..])]), 2, repaired + b_samples)
    lab.expect_made(lab.align(b), 2, repaired + b_samples)
  })
}

test "a seam never starts at another hub's reading, or another lab's" {
  with_server(() => {
    (lab, other) = (start_lab_with_seams(), start_lab("bo"))
    other.set([("max_seam_us", 250)])
    _ = other.align(a)
    for hub in ["g", "i"] {
      _ = lab.declare_hub(hub, `{"period_us":100,"tolerance_us":5,"max_seam_us":250}`)
      _ = lab.outcome(lab.manager.post("{lab.path}/hubs/{hub}/dumps", a, :text).text_at("id"))
    }

    lab.expect_made(lab.align(b), 2, b_samples[1..])
  })
}

test "dumps that wait together have their seam filled as the hub was when they arrived" {
  had_setting = each(false, true)
  with_server(() => {
    lab = start_lab_with_seams()
    set_disk_fault(:slow(100ms))
    _ = tasks.map_index(20, _ => lab.upload("nonsense\n"))
    if not had_setting { lab.set([]) }
    (first, second) = (lab.upload(a), lab.upload(b))
    if had_setting { lab.set([]) } else { lab.set([("max_seam_us", 250)]) }
    expect lab.manager.get("{lab.path}/dumps/{first}").text_at("status") == "waiting"

    count = if had_setting { 3 } else { 2 }
    lab.expect_made(lab.outcome(second), count, a_samples + b_samples.last_items(count))
  })
}

// Sending it again is a retry.
fn TestLab.send_once(self, name: Str, dump: Str) -> Reply {
  @manager.with_header("idempotency-key", name).post("{@path}/hubs/h/dumps", dump, :text)
}

test "whatever fails, two dumps that are sent at once fill just the seams that their order gives" {
  set_time_limit(5m)
  dumps = [b, dump_with([(700, 55)])]
  with_server(() => {
    lab = start_lab_with_seams()
    _ = lab.align(a)
    simulate(() => {
      _ = tasks.map_index(2, i => lab.send_once("key-{i}", dumps[i]))
      wait(1s)
    })

    ids = [0, 1].map(i => lab.send_once("key-{i}", dumps[i]).text_at("id"))
    if ids[0] < ids[1] {
      lab.expect_made(lab.outcome(ids[1]), 2, a_samples + b_samples + [(600, 75), (700, 55)])
    } else {
      lab.expect_made(lab.outcome(ids[0]), 3, a_samples + b_samples + [(700, 55)])
    }
  })
}
