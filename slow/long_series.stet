// Sends as many one-minute dumps as a lab may have, and reads their versions. That takes about
// half an hour, so the gate leaves it out. README.md says how to run it.
import exec
import json { Json }
import ../test/built_server { Hub, check, start, start_lab_with_hub }

const dumps = 1_000_000
const minute = 60_000_000
const period = 10_000_000

// The sensor u is never read on the grid, or often enough for a seam, so it has no samples.
const readings = "reading,5000000,t,1\nreading,55000000,t,2\nreading,5000000,u,1\n"

data Difference is Json { time_us: Int, before: F64?, after: F64 }
data Comparison is Json { differences: List<Difference>, next_from_us: Int? }

fn main() {
  server = start()
  hub = Hub { period_us: period, tolerance_us: 5, max_seam_us: 2 * period }
  lab = start_lab_with_hub("ann", hub)
  for n in 0..dumps {
    pulses = "sync,0,{n * minute}\nsync,{minute},{(n + 1) * minute}\n"
    id = lab.upload(pulses + readings)
    if (n + 1) % 1000 == 0 { lab.wait_until_aligned(id) }
  }

  path: Url = "/labs/{lab.id}/series/h/t/compare?before={dumps - 1}&after={dumps}"
  latest = lab.api.get_json<Comparison>(path)
  check(latest.differences.size == 6 and latest.next_from_us is none, "the comparison is wrong")
  for at, value in [1.5, 1.1, 1.3, 1.5, 1.7, 1.9] {
    Difference { time_us, before, after } = latest.differences[at]
    check(time_us == 59_999_940_000_000 + at * period, "a difference has the wrong time")
    check(before is none and (after - value).abs() < 1e-12, "a difference has the wrong values")
  }

  sheet = lab.sheet("t", dumps)
  check(sheet.count("\n") == 6 * dumps, "the sheet has the wrong length")
  empty = lab.sheet("u", dumps)
  check(empty == "time_us,value\r\n", "the sheet with no samples is wrong")
  _ = exec.stop(server, :term, 10s)
}
