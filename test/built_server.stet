// What the scripts share. PROGRAM is the built server's path, and URL its address.
import exec
import json { Json }
import settings
import tasks
import web

data Joined is Json { token: Text }
data Created is Json { id: Text }
data Key is Json { key: Text }
data Dump is Json { id: Text, status: Text }

pub const max_dump_bytes = 32 << 20
pub const max_samples = 2_000_000
pub const epoch = 1_800_000_000_000_000

// Starts the server, and waits until it says that it's ready.
pub fn start() -> exec.Child {
  program = settings.program("PROGRAM") else panic("PROGRAM isn't set")
  options = exec.Start { output: :pipe, error: :inherit, overrides: exec.any_environment() }
  :started(server) = exec.start(program, options) else panic("the server didn't start")
  if Exec.stream(server, :output)?.next() is none { panic("the server didn't start") }
  server
}

pub fn check(holds: Bool, problem: Str) {
  if not holds { panic("{problem}") }
}

pub data Hub {
  period_us: Int,
  tolerance_us: Int,
  max_gap_us: Int? = none,
  max_drift_ppm: Int? = none,
  max_extrapolation_us: Int? = none,
  segment_us: Int? = none,
  max_seam_us: Int? = none,
}

pub Hub is Json

// The largest dump is only just within its limits.
pub const strict_hub: Hub = Hub {
  period_us: 10_000,
  tolerance_us: 0,
  max_drift_ppm: 100,
  max_extrapolation_us: 2_000_000,
}

// The hub's clock gains 100 ppm. It has a reading every 20 ms of reference time, and the value is
// `first_value` plus the number of 10 ms periods that have passed.
pub fn largest_dump(first_value: Int) -> Text {
  var dump = ""
  for i in 0..max_samples / 2 {
    if i % 100 == 0 { dump.add("sync,{i * 20_002},{epoch + i * 20_000}\n") }
    dump.add("reading,{i * 20_002},s,{first_value + 2 * i}\n")
  }

  dump.add("reading,{(max_samples - 1) * 10_001},s,{first_value + max_samples - 1}\n")
  dump + "#".repeat(max_dump_bytes - dump.size)
}

fn address() -> Url { settings.url("URL") else panic("URL isn't set") }

fn client_with(token: Str) -> web.Client {
  url = address()
  web.Client { site: web.site(url), auth: web.bearer_from_secret(copy token, url) }
}

// `api` is the client of its manager, or of one of its collectors.
pub data Lab { api: web.Client, id: Text }

// Signs someone up, and has them start a lab.
pub fn start_lab_with_hub(name: Str, hub: Hub = strict_hub) -> Lab {
  login = json.object().put("name", name).put("password", "a long password").finish()
  joined = web.Client { site: web.site(address()) }.post_json<Joined>("/join", login)
  api = client_with(joined.token)
  lab = Lab { api, id: api.post_json<Created>("/labs", `{"name":"Optics"}`).id }
  lab.set_hub(hub)
  lab
}

// Declares the hub "h", which is the one that the scripts use.
pub fn Lab.set_hub(self, hub: Hub) {
  request = web.Request { method: "PUT", body: :json(json.encode(hub)) }
  _ = @api.request("/labs/{@id}/hubs/h", request)
}

// Returns the same lab, reached by a new key.
pub fn Lab.as_collector(self) -> Lab {
  key = @api.post_json<Key>("/labs/{@id}/keys", `{"label":"attic"}`).key
  Lab { api: client_with(key), id: @id }
}

// Returns the dump's id.
pub fn Lab.upload(self, dump: Str) -> Text {
  request = web.Request { method: "POST", body: :bytes("text/plain", dump), timeout: 5m }
  @api.request("/labs/{@id}/hubs/h/dumps", request).parse_json<Dump>().id
}

pub fn Lab.wait_until_aligned(self, dump_id: Str) {
  for _ in 0..6000 {
    status = @api.get_json<Dump>("/labs/{@id}/dumps/{dump_id}").status
    if status != "waiting" { return check(status == "aligned", "the dump failed") }
    _ = tasks.sleep(10ms)
  }

  panic("the dump is still waiting")
}

pub fn Lab.align(self, dump: Str) { @wait_until_aligned(@upload(dump)) }

pub fn Lab.download(self, path: Url) -> Text {
  copy @api.request(path, web.Request { max_body: 200 << 20, timeout: 1m }).text()
}

pub fn Lab.sheet(self, sensor: Str, version: Int) -> Text {
  @download("/labs/{@id}/series/h/{sensor}/versions/{version}/sheet")
}
