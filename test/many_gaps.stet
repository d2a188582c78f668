// Seams that fill as many separate gaps as the largest dump can leave, on the built server.
import exec
import json
import tasks
import ./built_server { Hub, Lab, check, start, start_lab_with_hub }

const hub = Hub { period_us: 1, tolerance_us: 5, max_seam_us: 100_000_000 }
const last_time = 3_400_000
const last_reading = "reading,{last_time},t,7\n"

// This leaves room for a slow machine, but not for a job that's stopped at its minute of CPU time.
const max_wait = 45s

// The reference clock is `offset` ahead of the hub's.
fn align_readings(lab: Lab, readings: Str, offset: Int = 0) {
  pulses = "sync,0,{offset}\nsync,1000000000,{offset + 1_000_000_000}\n"
  lab.align(pulses + readings)
}

// Makes three versions. The second has a gap at each odd time, and the third's seam fills them.
fn fill_gaps(lab: Lab, offset: Int) {
  var even_readings = ""
  for time in 2..=last_time by 2 { even_readings.add("reading,{time},t,1\n") }

  lab.set_hub(Hub { ..hub, max_gap_us: 1 })
  align_readings(lab, "reading,0,t,0\n", offset)
  align_readings(lab, even_readings, offset)
  lab.set_hub(hub)
  align_readings(lab, last_reading, offset)
}

fn comparison(lab: Lab, before: Int, after: Int, first: Int, last: Int) -> Text {
  lab.download(
    "/labs/{lab.id}/series/h/t/compare?before={before}&after={after}&from_us={first}&to_us={last}"
  )
}

fn check_latest(lab: Lab, version: Int, samples: Int) {
  listing = json.parse(lab.download("/labs/{lab.id}/series/h/t/versions"))
  latest = listing.at("items").item(0)
  check(latest.at("version").int() == version, "the latest version is wrong")
  check(latest.at("samples").int() == samples, "the count of samples is wrong")
}

fn check_resending(labs: [Lab], other: Lab) {
  for lab in labs { check_latest(lab, 3, 1_700_001) }

  began = Clock.monotonic()
  _ = tasks.all(
    () => tasks.map_index(labs.size, i => align_readings(labs[i], last_reading)),
    () => align_readings(other, "reading,0,t,0\n"),
  )

  check(Clock.monotonic() - began < max_wait, "a dump of one reading took too long")
  for lab in labs {
    check_latest(lab, 4, 1)
    check(comparison(lab, 3, 4, 0, last_time) == `{"differences":[]}`, "resending changed a sample")
  }
}

fn check_reading(lab: Lab) {
  for version in [5, 6] {
    sheet = lab.download("/labs/{lab.id}/series/h/t/versions/{version}/sheet?from_us=0&to_us=2")
    [_, "0,0", filled, "2,1"] = sheet.lines() else panic("the window is wrong")
    value = filled.strip_prefix("1,")?.to_float()
    check(value is some(found) and (found - 7.0 / 3_400_000.0).abs() < 1e-20, "the seam is wrong")
  }

  compared = json.parse(comparison(lab, 5, 6, 4_000_000, 4_000_003))
  differences = compared.at("differences")
    .items()
    .map(it => (it.at("time_us").int(), it.at("before").opt_float()))
  check(differences == [(4_000_001, none), (4_000_003, none)], "the comparison is wrong")

  whole = lab.sheet("t", 6)
  check(whole.count("\n") == 1 + 6_800_002, "the whole sheet has the wrong length")
}

fn main() {
  server = start()
  twice_filled = start_lab_with_hub("ann", hub)
  for offset in [0, 4_000_000] { fill_gaps(twice_filled, offset) }
  check_reading(twice_filled)

  labs = ["bo", "cy", "di", "ed"].map(name => start_lab_with_hub(name, hub))
  for lab in labs { fill_gaps(lab, 0) }
  check_resending(labs, start_lab_with_hub("flo", hub))
  _ = exec.stop(server, :term, 10s)
}
