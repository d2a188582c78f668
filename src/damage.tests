// A damaged dump is refused, and says where to look, before it can replace good samples.
import server/scenarios { Reply, kill, start }
import ./scenes { TestHub, start_lab_with_hub, with_server }

with scenarios

const no_limits = TestHub { period_us: 1_000_000, tolerance_us: 500 }

// ## A wrong digit in a pulse

const drift_limit = TestHub { ..no_limits, max_drift_ppm: 100 }

test "a dump that a wrong digit stretches tenfold is refused, if its hub limits the drift" {
  with_server(() => {
    lab = start_lab_with_hub("ann", drift_limit)
    good = "sync,0,0\nreading,0,temp,20\nreading,100000000,temp,20\nsync,100000000,100000000\n"
    expect lab.align(good).json_at("versions") == `[{"sensor":"temp","version":1,"samples":101}]`

    stretched = "sync,0,0\nreading,0,temp,30\nreading,1000000,temp,30\nsync,1000000,10000000\n"
    refused = lab.align(stretched)
    expect refused.text_at("status") == "failed"
    expect refused.text_at("failure.code") == "drift_too_large"
    expect refused.json_at("failure.drift_ppm") == "-900000"
    expect lab.manager.get("{lab.path}/series").int_at("items.0.latest_version") == 1

    lab.set_hub(no_limits)
    expect lab.align(stretched).json_at("versions")
      == `[{"sensor":"temp","version":2,"samples":11}]`
  })
}

test "the drift may be exactly at the limit, either way" {
  with_server(() => {
    lab = start_lab_with_hub("ann", drift_limit)
    for hub_time in [10_001_000, 9_999_000] {
      dump = lab.align("sync,0,0\nreading,0,temp,1\nsync,{hub_time},10000000\n")
      expect dump.text_at("status") == "aligned"
    }

    for hub_time in [10_001_001, 9_998_999] {
      dump = lab.align("sync,0,0\nreading,0,temp,1\nsync,{hub_time},10000000\n")
      expect dump.text_at("failure.code") == "drift_too_large"
    }
  })
}

// ## A reading with a far-off time

const reach_limit = TestHub { ..no_limits, max_extrapolation_us: 5_000_000 }

fn expect_failure(dump: Reply, code: Str, line: Int) {
  expect dump.text_at("failure.code") == code and dump.int_at("failure.line") == line
}

test "a reading may be as far outside the pulses as its hub allows, and no further" {
  pulses = "sync,10000000,10000000\nsync,20000000,20000000\n"
  with_server(() => {
    lab = start_lab_with_hub("ann", reach_limit)
    within = lab.align("reading,5000000,temp,1\n{pulses}reading,25000000,temp,1\n")
    expect within.int_at("versions.0.samples") == 21

    early = lab.align("reading,4999999,temp,1\n{pulses}reading,25000000,temp,1\n")
    expect_failure(early, "reading_too_far", line: 1)
    late = lab.align("reading,5000000,temp,1\n{pulses}reading,25000001,temp,1\n")
    expect_failure(late, "reading_too_far", line: 4)
  })
}

test "the first far-off reading in the file is named, once the drift has been checked" {
  (head, tail) = ("sync,0,0\nreading,0,a,1\n", "reading,90000000,b,1\nreading,16000000,a,1\n")
  with_server(() => {
    lab = start_lab_with_hub("ann", TestHub { ..reach_limit, max_drift_ppm: 100 })
    expect_failure(lab.align("{head}sync,10000000,10000000\n{tail}"), "reading_too_far", line: 4)
    expect lab.manager.get("{lab.path}/series").int_at("items.size") == 0

    expect lab.align("{head}sync,10000000,20000000\n{tail}").text_at("failure.code")
      == "drift_too_large"
  })
}

// ## A file that was cut short

const ends_in_a_record = "sync,0,0\nsync,10000000,10000000\nreading,10000000,temp,2"

test "a dump that ends partway through a record is refused" {
  with_server(() => {
    lab = start_lab_with_hub("ann", no_limits)
    expect_failure(lab.align(ends_in_a_record), "cut_short", line: 3)
    expect_failure(lab.align("sync,0,0\nsync,10000000,10000000\nreading,100"), "cut_short", line: 3)
    expect_failure(lab.align(ends_in_a_record.replace("sync,0,0", "sync,0")), "bad_record", line: 1)
    expect lab.manager.get("{lab.path}/series").int_at("items.size") == 0
  })
}

test "only a record needs its line feed" {
  with_server(() => {
    lab = start_lab_with_hub("ann", no_limits)
    for ending in ["\n", "\r\n", "\n# end", "\n \r"] {
      expect lab.align(ends_in_a_record + ending).text_at("status") == "aligned"
    }

    expect lab.align("").text_at("failure.code") == "no_readings"
  })
}

// ## Pulses that conflict

const first_pulse_is_wrong =
  "reading,0,temp,1\nsync,0,9000\nsync,10000000,10000000\nsync,20000000,20000000\n"

test "a pulse that misses comes with two that it conflicts with" {
  with_server(() => {
    refused = start_lab_with_hub("ann", no_limits).align(first_pulse_is_wrong)
    expect_failure(refused, "pulse_misses", line: 4)
    expect refused.json_at("failure.pulse")
      == `{"number":3,"hub_time_us":20000000,"reference_time_us":20000000}`
    expect refused.json_at("failure.conflicts_with")
      == `[{"number":1,"hub_time_us":0,"reference_time_us":9000,"line":2},`
        + `{"number":2,"hub_time_us":10000000,"reference_time_us":10000000,"line":3}]`
  })
}

test "when a good pulse is named, a wrong one is among its conflicts, even after a restart" {
  sixth_is_wrong = "sync,30000000,30000000\nsync,40000000,40000000\nsync,50000000,50009000\n"
    + "sync,60000000,60000000\n"
  with_server(() => {
    lab = start_lab_with_hub("ann", no_limits)
    refused = lab.align(first_pulse_is_wrong + sixth_is_wrong)
    expect refused.int_at("failure.pulse.number") == 3
    expect [0, 1].any(at => refused.int_at("failure.conflicts_with.{at}.number") is 1 | 6)

    kill()
    start([])
    expect lab.outcome(refused.text_at("id")).body == refused.body
  })
}
