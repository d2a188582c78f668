// Seams that fill as many separate gaps as the largest dump can leave, on the built server.
import exec
import json
import tasks
import web
import ./built_server { Lab, check, download, start, start_empty_lab, upload, wait_until_aligned }

const last_time = 3_400_000
const last_reading = "reading,{last_time},t,7\n"

// This leaves room for a slow machine, but not for a job that's stopped at its minute of CPU time.
const max_wait = 45s

fn set_max_gap(lab: Lab, max_gap: Int?) {
  var hub = json.object().put("period_us", 1).put("tolerance_us", 5).put("max_seam_us", 100_000_000)
  if max_gap is some(gap) { hub = hub.put("max_gap_us", gap) }
  request = web.Request { method: "PUT", body: :json(hub.finish()) }
  _ = lab.api.request("/labs/{lab.id}/hubs/h", request)
}

// The reference clock is `offset` ahead of the hub's.
fn align(lab: Lab, readings: Str, offset: Int = 0) {
  pulses = "sync,0,{offset}\nsync,1000000000,{offset + 1_000_000_000}\n"
  wait_until_aligned(lab.api, lab.id, upload(lab.api, lab.id, pulses + readings))
}

// Makes three versions. The second has a gap at each odd time, and the third's seam fills them.
fn fill_gaps(lab: Lab, offset: Int) {
  var even_readings = ""
  for time in 2..=last_time by 2 { even_readings.add("reading,{time},t,1\n") }

  set_max_gap(lab, 1)
  align(lab, "reading,0,t,0\n", offset)
  align(lab, even_readings, offset)
  set_max_gap(lab, none)
  align(lab, last_reading, offset)
}

fn comparison(lab: Lab, before: Int, after: Int, first: Int, last: Int) -> Text {
  download(
    lab.api,
    "/labs/{lab.id}/series/h/t/compare?before={before}&after={after}&from_us={first}&to_us={last}",
  )
}

fn check_latest(lab: Lab, version: Int, samples: Int) {
  listing = json.parse(download(lab.api, "/labs/{lab.id}/series/h/t/versions"))
  latest = listing.at("items").item(0)
  check(latest.at("version").int() == version, "the latest version is wrong")
  check(latest.at("samples").int() == samples, "the count of samples is wrong")
}

fn check_resending(labs: [Lab], other: Lab) {
  for lab in labs { check_latest(lab, 3, 1_700_001) }
  set_max_gap(other, none)

  began = Clock.monotonic()
  _ = tasks.all(
    () => tasks.map_index(labs.size, i => align(labs[i], last_reading)),
    () => align(other, "reading,0,t,0\n"),
  )

  check(Clock.monotonic() - began < max_wait, "a dump of one reading took too long")
  for lab in labs {
    check_latest(lab, 4, 1)
    check(comparison(lab, 3, 4, 0, last_time) == `{"differences":[]}`, "resending changed a sample")
  }
}

fn check_reading(lab: Lab) {
  for version in [5, 6] {
    sheet =
      download(lab.api, "/labs/{lab.id}/series/h/t/versions/{version}/sheet?from_us=0&to_us=2")
    [_, "0,0", filled, "2,1"] = sheet.lines() else panic("the window is wrong")
    value = filled.strip_prefix("1,")?.to_float()
    check(value is some(found) and (found - 7.0 / 3_400_000.0).abs() < 1e-20, "the seam is wrong")
  }

  compared = json.parse(comparison(lab, 5, 6, 4_000_000, 4_000_003))
  differences = compared.at("differences")
    .items()
    .map(it => (it.at("time_us").int(), it.at("before").opt_float()))
  check(differences == [(4_000_001, none), (4_000_003, none)], "the comparison is wrong")

  whole = download(lab.api, "/labs/{lab.id}/series/h/t/versions/6/sheet")
  check(whole.count("\n") == 1 + 6_800_002, "the whole sheet has the wrong length")
}

fn main() {
  server = start()
  twice_filled = start_empty_lab("ann")
  for offset in [0, 4_000_000] { fill_gaps(twice_filled, offset) }
  check_reading(twice_filled)

  labs = ["bo", "cy", "di", "ed"].map(name => start_empty_lab(name))
  for lab in labs { fill_gaps(lab, 0) }
  check_resending(labs, start_empty_lab("flo"))
  _ = exec.stop(server, :term, 10s)
}
