// Runs the largest dump that the limits allow through the built server, on real sockets and files.
// PROGRAM is its path, and URL its address.
import exec
import json { Json }
import settings
import tasks
import unix
import web

data Joined is Json { token: Text }
data Created is Json { id: Text }
data Key is Json { key: Text }
data Dump is Json { id: Text, status: Text }

const max_dump_bytes = 32 << 20
const max_samples = 2_000_000
const epoch = 1_800_000_000_000_000

// Starts the server, and waits until it says that it's ready.
fn start() -> exec.Child {
  program = settings.program("PROGRAM") else panic("PROGRAM isn't set")
  options = exec.Start { output: :pipe, error: :inherit, overrides: exec.any_environment() }
  :started(server) = exec.start(program, options) else panic("the server didn't start")
  if Exec.stream(server, :output)?.next() is none { panic("the server didn't start") }
  server
}

fn check(holds: Bool, problem: Str) {
  if not holds { panic("{problem}") }
}

// The hub's clock gains 100 ppm. It has a reading every 20 ms of reference time, and the value is
// `first_value` plus the number of 10 ms periods that have passed.
fn largest_dump(first_value: Int) -> Text {
  var dump = ""
  for i in 0..max_samples / 2 {
    if i % 100 == 0 { dump.add("sync,{i * 20_002},{epoch + i * 20_000}\n") }
    dump.add("reading,{i * 20_002},s,{first_value + 2 * i}\n")
  }

  dump.add("reading,{(max_samples - 1) * 10_001},s,{first_value + max_samples - 1}\n")
  dump + "#".repeat(max_dump_bytes - dump.size)
}

fn expected_sheet(first_value: Int) -> Text {
  var sheet = "time_us,value\r\n"
  for i in 0..max_samples { sheet.add("{epoch + i * 10_000},{first_value + i}\r\n") }
  sheet
}

fn download(api: web.Client, path: Url) -> Text {
  copy api.request(path, web.Request { max_body: 100 << 20, timeout: 1m }).text()
}

fn wait_until_aligned(api: web.Client, lab: Str, id: Str) {
  for _ in 0..600 {
    status = api.get_json<Dump>("/labs/{lab}/dumps/{id}").status
    if status != "waiting" { return check(status == "aligned", "the dump failed") }
    _ = tasks.sleep(100ms)
  }

  panic("the dump is still waiting")
}

fn main() {
  url = settings.url("URL") else panic("URL isn't set")
  var api = web.Client { site: web.site(url) }, server = start()
  login = json.object().put("name", "ann").put("password", "a long password").finish()
  api.auth = web.bearer_from_secret(copy api.post_json<Joined>("/join", login).token, url)
  lab = api.post_json<Created>("/labs", `{"name":"Optics"}`).id
  declaration = web.Request { method: "PUT", body: :json(`{"period_us":10000,"tolerance_us":0}`) }
  _ = api.request("/labs/{lab}/hubs/h", declaration)
  key = api.post_json<Key>("/labs/{lab}/keys", `{"label":"attic"}`).key
  collector = web.Client { site: web.site(url), auth: web.bearer_from_secret(copy key, url) }

  dumps = [largest_dump(0), largest_dump(1)]
  ids = dumps.map(dump => {
    collector.post("/labs/{lab}/hubs/h/dumps", :bytes("text/plain", dump)).parse_json<Dump>().id
  })

  too_large = web.Request { method: "POST", body: :bytes("text/plain", dumps[0] + "#") }
  check(
    collector.send("/labs/{lab}/hubs/h/dumps", too_large).status() == some(413),
    "no limit on size",
  )

  // Accepted dumps are really on the disk, whether or not they've been aligned yet.
  _ = exec.stop(server, :kill, 0s)
  server = start()
  for at, id in ids {
    wait_until_aligned(collector, lab, id)
    sheet = download(api, "/labs/{lab}/series/h/s/versions/{at + 1}/sheet")
    check(sheet == expected_sheet(at), "the sheet is wrong")
    check(download(api, "/labs/{lab}/dumps/{id}/raw") == dumps[at], "the raw dump has changed")
  }

  comparison = download(api, "/labs/{lab}/series/h/s/compare?before=1&after=2&limit=100000")
  check(comparison.count("time_us") == 100_000, "the comparison is wrong")

  // On Windows, :term is a kill.
  stopped = exec.stop(server, :term, 10s)
  check(stopped is :exited(0) or Process.system() is :windows, "the server didn't stop cleanly")
}
