// What the scripts share. PROGRAM is the built server's path, and URL its address.
import exec
import json { Json }
import settings
import tasks
import web

data Joined is Json { token: Text }
data Created is Json { id: Text }
data Dump is Json { id: Text, status: Text }

const max_dump_bytes = 32 << 20
pub const max_samples = 2_000_000
pub const epoch = 1_800_000_000_000_000

// Starts the server, and waits until it says that it's ready.
pub fn start() -> exec.Child {
  program = settings.program("PROGRAM") else panic("PROGRAM isn't set")
  options = exec.Start { output: :pipe, error: :inherit, overrides: exec.any_environment() }
  :started(server) = exec.start(program, options) else panic("the server didn't start")
  if Exec.stream(server, :output)?.next() is none { panic("the server didn't start") }
  server
}

pub fn check(holds: Bool, problem: Str) {
  if not holds { panic("{problem}") }
}

// The hub's clock gains 100 ppm. It has a reading every 20 ms of reference time, and the value is
// `first_value` plus the number of 10 ms periods that have passed.
pub fn largest_dump(first_value: Int) -> Text {
  var dump = ""
  for i in 0..max_samples / 2 {
    if i % 100 == 0 { dump.add("sync,{i * 20_002},{epoch + i * 20_000}\n") }
    dump.add("reading,{i * 20_002},s,{first_value + 2 * i}\n")
  }

  dump.add("reading,{(max_samples - 1) * 10_001},s,{first_value + max_samples - 1}\n")
  dump + "#".repeat(max_dump_bytes - dump.size)
}

fn address() -> Url { settings.url("URL") else panic("URL isn't set") }

pub fn client_with(token: Str) -> web.Client {
  url = address()
  web.Client { site: web.site(url), auth: web.bearer_from_secret(copy token, url) }
}

// `api` is its manager's client.
pub data Lab { api: web.Client, id: Text }

// Signs someone up, and has them start a lab.
pub fn start_empty_lab(name: Str) -> Lab {
  login = json.object().put("name", name).put("password", "a long password").finish()
  api = client_with(
    web.Client { site: web.site(address()) }.post_json<Joined>("/join", login).token
  )
  id = api.post_json<Created>("/labs", `{"name":"Optics"}`).id
  Lab { api, id }
}

// The same, with a hub called "h". The largest dump is only just within its limits.
pub fn start_lab(name: Str) -> Lab {
  lab = start_empty_lab(name)
  declare_hub(lab.api, lab.id, [])
  lab
}

pub fn declare_hub(api: web.Client, lab: Str, more: [(Str, Int)]) {
  var hub = json.object()
    .put("period_us", 10_000)
    .put("tolerance_us", 0)
    .put("max_drift_ppm", 100)
    .put("max_extrapolation_us", 2_000_000)
  for (name, value) in more { hub = hub.put(name, value) }
  _ = api.request("/labs/{lab}/hubs/h", web.Request { method: "PUT", body: :json(hub.finish()) })
}

// Returns the dump's id.
pub fn upload(api: web.Client, lab: Str, dump: Str) -> Text {
  request = web.Request { method: "POST", body: :bytes("text/plain", dump), timeout: 5m }
  api.request("/labs/{lab}/hubs/h/dumps", request).parse_json<Dump>().id
}

pub fn wait_until_aligned(api: web.Client, lab: Str, id: Str) {
  for _ in 0..6000 {
    status = api.get_json<Dump>("/labs/{lab}/dumps/{id}").status
    if status != "waiting" { return check(status == "aligned", "the dump failed") }
    _ = tasks.sleep(10ms)
  }

  panic("the dump is still waiting")
}

pub fn download(api: web.Client, path: Url) -> Text {
  copy api.request(path, web.Request { max_body: 200 << 20, timeout: 1m }).text()
}
