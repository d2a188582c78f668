// Helpers for scenes, which run the real server on a simulated network, disk and clock.
import json { Json }
import server/scenarios { Reply, TestClient, anonymous, as_user, becomes_true }
import ./main

pub fn with_server(scene: fn()) { scenarios.run(main.main, scene) }

pub fn sign_up(name: Str) -> TestClient {
  as_user(name).with_login(anonymous().post("/join", "name={name}&password={name}+password", :form))
}

// `path` is /labs/ID.
pub data TestLab { manager: TestClient, path: Text }

// Signs someone up, and has them start a lab.
pub fn start_lab(name: Str) -> TestLab {
  manager = sign_up(name)
  id = manager.post("/labs", json.object().put("name", "{name}'s lab").finish()).text_at("id")
  TestLab { manager, path: "/labs/{id}" }
}

pub fn TestLab.set_member(self, name: Str, role: Str) -> Reply {
  @manager.post("{@path}/members", json.object().put("name", name).put("role", role).finish())
}

pub fn TestLab.declare_hub(self, name: Str, declaration: Str) -> Reply {
  @manager.put("{@path}/hubs/{name}", declaration)
}

// A sound declaration. Tests of the route itself write their own JSON.
pub data TestHub {
  period_us: Int = 100,
  tolerance_us: Int = 5,
  max_gap_us: Int? = none,
  max_drift_ppm: Int? = none,
  max_extrapolation_us: Int? = none,
  segment_us: Int? = none,
  max_seam_us: Int? = none,
}

pub TestHub is Json

pub const every_ten: TestHub = TestHub { period_us: 10, tolerance_us: 2 }

// Declares the hub "h", which is the one that the other helpers use.
pub fn TestLab.set_hub(self, hub: TestHub) {
  expect @declare_hub("h", json.encode(hub)).status() == 200
}

pub fn start_lab_with_hub(name: Str, hub: TestHub = every_ten) -> TestLab {
  lab = start_lab(name)
  lab.set_hub(hub)
  lab
}

// Returns a client that has a new key of the lab's, and the key's id.
pub fn TestLab.add_collector(self, label: Str) -> (TestClient, Text) {
  key = @manager.post("{@path}/keys", json.object().put("label", label).finish())
  (as_user(label).with_login(key, token_at: "key"), key.text_at("id"))
}

// Returns the dump's id.
pub fn TestLab.upload(self, contents: Str) -> Text {
  @manager.post("{@path}/hubs/h/dumps", contents, :text).text_at("id")
}

// Sending it again with the same key is a retry.
pub fn TestLab.send_once(self, key: Str, contents: Str) -> Reply {
  @manager.with_header("idempotency-key", key).post("{@path}/hubs/h/dumps", contents, :text)
}

// Waits until a dump has been aligned or has failed, and returns it.
pub fn TestLab.outcome(self, id: Str) -> Reply {
  path = "{@path}/dumps/{id}"
  expect becomes_true(20m, () => @manager.get(path).text_at("status") != "waiting")
  @manager.get(path)
}

pub fn TestLab.align(self, contents: Str) -> Reply { @outcome(@upload(contents)) }

// Gets a path under the series of the sensor "a".
pub fn TestLab.series(self, path: Str) -> Reply { @manager.get("{@path}/series/h/a/{path}") }

pub fn TestLab.sheet(self, version: Int) -> Text { @series("versions/{version}/sheet").body }
