// A hub that declares `max_seam_us` has the seams between its dumps filled.
import tasks
import server/scenarios { Reply, kill, set_disk_fault, start, wait }
import ./samples { max_time }
import ./scenes { TestHub, TestLab, start_lab, start_lab_with_hub, with_server }
import ./texts { dump_with, reading_lines, sheet_with, sync_lines }

with scenarios

const with_seams = TestHub { max_seam_us: 250 }

const a = dump_with([(0, 0), (140, 14), (280, 28)])
const b = dump_with([(330, 78), (500, 95)])
const a_samples: List<(Int, Int)> = [(0, 0), (100, 10), (200, 20)]
const b_samples: List<(Int, Int)> = [(300, 48), (400, 85), (500, 95)]

// Sends the dumps one after another, and returns what became of the last.
fn TestLab.send(self, dumps: [Str]) -> Reply {
  ids = dumps.map(dump => @upload(dump))
  @outcome(ids[ids.size - 1])
}

// Expects the dump to have made this many samples, and a version that has all of these.
fn TestLab.expect_made(self, dump: Reply, count: Int, samples: [(Int, Int)]) {
  expect dump.int_at("versions.0.samples") == count
  expect @series("versions").int_at("items.0.samples") == count
  expect @sheet(dump.int_at("versions.0.version")) == sheet_with(samples)
}

test "the sample between two dumps is in the later one's version, even after a restart" {
  restarts = each(false, true)
  with_server(() => {
    lab = start_lab_with_hub("ann", with_seams)
    _ = lab.align(a)
    if restarts {
      kill()
      start([])
    }

    lab.expect_made(lab.align(b), 3, a_samples + b_samples)
    expect lab.sheet(1) == sheet_with(a_samples)
    expect lab.series("versions/2/sheet?from_us=300&to_us=300").body == sheet_with([(300, 48)])
    added =
      b_samples.map(((time, value)) => "\{\"time_us\":{time},\"before\":null,\"after\":{value}}")
    expect lab.series("compare?before=1&after=2").json_at("differences") == "[{added.join(",")}]"

    versions = lab.series("versions")
    expect versions.int_at("items.0.from_us") == 330 and versions.int_at("items.0.to_us") == 500
  })
}

test "a seam is filled up to the hub's max_seam_us and max_gap_us, and no further" {
  (first, max_gap_us, is_filled): (Int, Int?, Bool) =
    each((530, none, true), (530, 250, true), (530, 249, false), (531, none, false))
  with_server(() => {
    lab = start_lab_with_hub("ann", TestHub { ..with_seams, max_gap_us })
    var added: List<(Int, Int)> = [(600, 85)]
    if is_filled { added = [(300, 32), (400, 52), (500, 72), (600, 85)] }
    lab.expect_made(
      lab.send([a, dump_with([(first, 78), (600, 85)])]),
      added.size,
      a_samples + added,
    )
  })
}

test "a reading on the grid at either end of a seam makes just one sample" {
  time = each(300, 400)
  with_server(() => {
    lab = start_lab_with_hub("ann", with_seams)
    made = lab.send([dump_with([(0, 0), (200, 20)]), dump_with([(time, 60)])])
    if time == 300 {
      lab.expect_made(made, 1, a_samples + [(300, 60)])
    } else {
      lab.expect_made(made, 2, a_samples + [(300, 40), (400, 60)])
    }
  })
}

test "a dump that has no sample of its own still fills its seam" {
  with_server(() => {
    lab = start_lab_with_hub("ann", with_seams)
    lab.expect_made(lab.send([a, dump_with([(330, 78)])]), 1, a_samples + [(300, 48)])
  })
}

test "a seam goes by corrected times, so it outlasts a reset of the hub's clock" {
  with_server(() => {
    lab = start_lab_with_hub("ann", with_seams)
    reset = sync_lines([(0, 300), (10_000, 10_300)]) + reading_lines([(30, 78), (200, 95)])
    lab.expect_made(lab.send([a, reset]), 3, a_samples + b_samples)
  })
}

test "a seam starts at the closest aligned reading of its own sensor" {
  with_server(() => {
    lab = start_lab_with_hub("ann", with_seams)
    failed = lab.send([a, dump_with([(5000, 1)]), dump_with([(290, 999)]) + "nonsense\n"])
    expect failed.text_at("failure.code") == "bad_record"
    lab.expect_made(lab.align(b + "reading,400,hum,7\n"), 3, a_samples + b_samples + [(5000, 1)])
    expect lab.series("versions").int_at("items.0.version") == 3
    expect lab.manager.get("{lab.path}/series/h/hum/versions/1/sheet").body
      == sheet_with([(400, 7)])
  })
}

test "a dump fills nothing after its own last reading" {
  with_server(() => {
    lab = start_lab_with_hub("ann", with_seams)
    lab.expect_made(lab.send([b, a]), 3, a_samples + b_samples[1..])
  })
}

test "of two last readings at one time, a seam starts at the one that was sent last" {
  with_server(() => {
    lab = start_lab_with_hub("ann", with_seams)
    _ = lab.send([a, dump_with([(0, 0), (140, 14), (280, 38)]), b])
    expect lab.series("versions/3/sheet?from_us=300&to_us=300").body == sheet_with([(300, 54)])
  })
}

test "both dumps need the setting, and the later one's is the limit" {
  (earlier, later, count): (Int?, Int?, Int) =
    each((none, 250, 2), (250, none, 2), (250, 1, 2), (1, 250, 3))
  with_server(() => {
    lab = start_lab("ann")
    made = [(earlier, a), (later, b)].map(((max_seam_us, dump)) => {
      lab.set_hub(TestHub { max_seam_us })
      lab.align(dump)
    })

    lab.expect_made(made[1], count, a_samples + b_samples.last_items(count))
  })
}

test "a seam's samples count toward the dump's 2,000,000" {
  set_time_limit(5m)
  with_server(() => {
    lab = start_lab_with_hub("ann", TestHub { period_us: 1, max_seam_us: max_time })
    _ = lab.align(dump_with([(0, 0)]))
    for time in [max_time, 2_000_001] {
      expect lab.align(dump_with([(time, 1)])).text_at("failure.code") == "too_many_samples"
    }

    expect lab.align(dump_with([(2_000_000, 1)])).json_at("versions")
      == `[{"sensor":"a","version":2,"samples":2000000}]`
  })
}

test "a repair's seam changes none of the samples that it crosses" {
  with_server(() => {
    lab = start_lab_with_hub("ann", with_seams)
    repair = lab.send([a, b, dump_with([(450, 0), (500, 0)])])
    lab.expect_made(repair, 1, a_samples + [(300, 48), (400, 85), (500, 0)])
    resent = lab.align(dump_with([(330, 5), (500, 5)]))
    lab.expect_made(resent, 2, a_samples + [(300, 48), (400, 5), (500, 5)])
  })
}

test "a repair's seam fills a hole beside samples that it leaves alone" {
  with_server(() => {
    lab = start_lab_with_hub("ann", with_seams)
    repair = lab.send([b, a, dump_with([(480, 68), (500, 0)])])
    lab.expect_made(repair, 2, a_samples + [(300, 32), (400, 85), (500, 0)])
  })
}

// It's `a`, with a faulty last reading.
const faulty_readings: List<(Int, Int)> = [(0, 0), (140, 14), (280, 9999)]
const faulty = dump_with(faulty_readings)

test "a repaired reading doesn't come back in a seam, though the repair ends before it" {
  (damaged, repair) = each(
    (sync_lines([(0, 1), (10_000, 10_001)]) + reading_lines(faulty_readings), copy a),
    (copy faulty, dump_with([(0, 0), (140, 14), (270, 27)])),
  )

  with_server(() => {
    lab = start_lab_with_hub("ann", with_seams)
    lab.expect_made(lab.send([damaged, repair, b]), 2, a_samples + b_samples[1..])
  })
}

test "a repaired reading doesn't come back in a seam across the repair's own gap" {
  with_server(() => {
    lab = start_lab_with_hub("ann", TestHub { ..with_seams, max_gap_us: 300 })
    _ = lab.send([dump_with([(0, 0), (280, 9999)]), dump_with([(0, 0), (50, 5), (1000, 100)])])
    lab.expect_made(lab.align(dump_with([(450, 45), (460, 46)])), 0, [(0, 0), (1000, 100)])
  })
}

test "a seam starts at a repair that ends no earlier than the faulty dump" {
  last = each((280, 28), (290, 38))
  with_server(() => {
    lab = start_lab_with_hub("ann", with_seams)
    _ = lab.send([faulty, dump_with([(0, 0), (140, 14), last]), b])
    expect lab.series("versions/3/sheet?from_us=300&to_us=300").body == sheet_with([(300, 48)])
  })
}

test "only an aligned dump that overlaps the same sensor's span stops a seam" {
  (between, is_filled) = each(
    (dump_with([(5000, 1)]), true),
    (dump_with([]) + "reading,100,hum,1\n", true),
    (dump_with([(100, 1)]) + "nonsense\n", true),
    (dump_with([(100, 1), (200, 2)]), false),
    (dump_with([(0, 5)]), false),
  )

  with_server(() => {
    lab = start_lab_with_hub("ann", with_seams)
    version = lab.send([a, between, b]).int_at("versions.0.version")
    expect lab.series("versions/{version}/sheet?from_us=300&to_us=300").body
      == if is_filled { sheet_with([(300, 48)]) } else { sheet_with([]) }
  })
}

test "a seam's sample stays when the dump that it started in is overlapped" {
  with_server(() => {
    lab = start_lab_with_hub("ann", with_seams)
    repaired: List<(Int, Int)> = [(0, 0), (100, 1), (200, 2)]
    lab.expect_made(lab.send([a, b, dump_with(repaired[1..])]), 2, repaired + b_samples)
    lab.expect_made(lab.align(b), 2, repaired + b_samples)
  })
}

test "a seam never starts at another hub's reading, or another lab's" {
  with_server(() => {
    (lab, other) = (start_lab_with_hub("ann", with_seams), start_lab_with_hub("bo", with_seams))
    _ = other.align(a)
    for hub in ["g", "i"] {
      _ = lab.declare_hub(hub, `{"period_us":100,"tolerance_us":5,"max_seam_us":250}`)
      _ = lab.outcome(lab.manager.post("{lab.path}/hubs/{hub}/dumps", a, :text).text_at("id"))
    }

    lab.expect_made(lab.align(b), 2, b_samples[1..])
  })
}

test "dumps that wait together have their seam filled as the hub was when they arrived" {
  had_setting = each(false, true)
  with_server(() => {
    lab = start_lab_with_hub("ann", with_seams)
    set_disk_fault(:slow(100ms))
    _ = tasks.map_index(20, _ => lab.upload("nonsense\n"))
    if not had_setting { lab.set_hub(TestHub {}) }
    (first, second) = (lab.upload(a), lab.upload(b))
    if had_setting { lab.set_hub(TestHub {}) } else { lab.set_hub(with_seams) }
    expect lab.manager.get("{lab.path}/dumps/{first}").text_at("status") == "waiting"

    count = if had_setting { 3 } else { 2 }
    lab.expect_made(lab.outcome(second), count, a_samples + b_samples.last_items(count))
  })
}

test "whatever fails, two dumps that are sent at once fill just the seams that their order gives" {
  set_time_limit(5m)
  dumps = [b, dump_with([(700, 55)])]
  with_server(() => {
    lab = start_lab_with_hub("ann", with_seams)
    _ = lab.align(a)
    simulate(() => {
      _ = tasks.map_index(2, i => lab.send_once("key-{i}", dumps[i]))
      wait(1s)
    })

    ids = [0, 1].map(i => lab.send_once("key-{i}", dumps[i]).text_at("id"))
    if ids[0] < ids[1] {
      lab.expect_made(lab.outcome(ids[1]), 2, a_samples + b_samples + [(600, 75), (700, 55)])
    } else {
      lab.expect_made(lab.outcome(ids[0]), 3, a_samples + b_samples + [(700, 55)])
    }
  })
}

// ## A dump that arrives late

// The third dump belongs between the first two, whose seam has been filled by then.
fn start_lab_with_late_dump() -> TestLab {
  lab = start_lab_with_hub("ann", with_seams)
  _ = lab.send([a, dump_with([(530, 0), (600, 0)]), dump_with([(330, 78), (480, 93)])])
  lab
}

const seam_repair = dump_with([(280, 28), (330, 78)])

// Expects a version to have these values, to within 1e-9, at the times 0, 100 and so on.
fn TestLab.expect_values(self, version: Int, values: [F64]) {
  sheet = @sheet(version)
  rows = sheet.lines()
  expect rows.size == 1 + values.size
  for at, row in rows[1..] {
    (time, value) = row.cut(',')
    expect time.to_int() == 100 * at
    expect value?.to_float() is some(found) and (found - values[at]).abs() <= 1e-9
  }
}

test "a seam's samples outlast a dump that arrives late, until a dump's own span covers them" {
  with_server(() => {
    lab = start_lab_with_late_dump()
    expect lab.series("versions").int_at("items.0.samples") == 1
    lab.expect_values(3, [0.0, 10.0, 20.0, 25.76, 85.0, 3.36, 0.0])
    _ = lab.align(seam_repair)
    lab.expect_values(4, [0.0, 10.0, 20.0, 48.0, 85.0, 3.36, 0.0])
  })
}

test "versions are listed from the newest, in pages of 1 to 1,000" {
  with_server(() => {
    lab = start_lab_with_late_dump()
    _ = lab.align(seam_repair)
    first = lab.series("versions?limit=3")
    expect first.int_at("items.size") == 3
    expect [0, 1, 2].map(at => first.int_at("items.{at}.version")) == [4, 3, 2]

    last = lab.series("versions?limit=3&cursor={first.text_at("next")}")
    expect last.int_at("items.size") == 1 and last.int_at("items.0.version") == 1
    expect not last.body.contains(`"next"`)
    expect [0, 1000, 1001].map(limit => lab.series("versions?limit={limit}").status())
      == [400, 200, 400]
  })
}

test "a comparison's window includes its ends, and its limit is 1 to 100,000" {
  path = "compare?before=3&after=4"
  with_server(() => {
    lab = start_lab_with_late_dump()
    _ = lab.align(seam_repair)
    changed = lab.series("{path}&from_us=300&to_us=300")
    expect changed.int_at("differences.size") == 1
    expect changed.int_at("differences.0.time_us") == 300
    expect changed.int_at("differences.0.after") == 48
    expect lab.series("{path}&to_us=299").body == `{"differences":[]}`

    backward = lab.series("{path}&from_us=301&to_us=300")
    expect backward.status() == 400 and backward.text_at("error") == "bad_window"
    expect [0, 100_000, 100_001].map(limit => lab.series("{path}&limit={limit}").status())
      == [400, 200, 400]
  })
}
