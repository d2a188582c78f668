// Helpers for scenes, which run the real server on a simulated network, disk and clock.
import json
import server/scenarios { Reply, TestClient, anonymous, as_user, becomes_true }
import ./main

pub fn with_server(scene: fn()) { scenarios.run(main.main, scene) }

pub fn sign_up(name: Str) -> TestClient {
  as_user(name).with_login(anonymous().post("/join", "name={name}&password={name}+password", :form))
}

// `path` is /labs/ID.
pub data TestLab { manager: TestClient, path: Text }

// Signs someone up, and has them start a lab.
pub fn start_lab(name: Str) -> TestLab {
  manager = sign_up(name)
  id = manager.post("/labs", json.object().put("name", "{name}'s lab").finish()).text_at("id")
  TestLab { manager, path: "/labs/{id}" }
}

pub fn TestLab.set_member(self, name: Str, role: Str) -> Reply {
  @manager.post("{@path}/members", json.object().put("name", name).put("role", role).finish())
}

pub fn TestLab.declare_hub(self, name: Str, declaration: Str) -> Reply {
  @manager.put("{@path}/hubs/{name}", declaration)
}

// The hub is called "h".
pub fn start_lab_with_hub(name: Str) -> TestLab {
  lab = start_lab(name)
  expect lab.declare_hub("h", `{"period_us":10,"tolerance_us":2}`).status() == 200
  lab
}

// Returns a client that has a new key of the lab's, and the key's id.
pub fn TestLab.add_collector(self, label: Str) -> (TestClient, Text) {
  key = @manager.post("{@path}/keys", json.object().put("label", label).finish())
  (as_user(label).with_login(key, token_at: "key"), key.text_at("id"))
}

// Returns the dump's id.
pub fn TestLab.upload(self, contents: Str) -> Text {
  @manager.post("{@path}/hubs/h/dumps", contents, :text).text_at("id")
}

// Waits until a dump has been aligned or has failed, and returns it.
pub fn TestLab.outcome(self, id: Str) -> Reply {
  path = "{@path}/dumps/{id}"
  expect becomes_true(20m, () => @manager.get(path).text_at("status") != "waiting")
  @manager.get(path)
}

pub fn TestLab.align(self, contents: Str) -> Reply { @outcome(@upload(contents)) }

// A dump with a perfect clock, in which sensor "a" has one value from `first` to `last`.
pub fn dump_of(first: Int, last: Int, value: Int) -> Text {
  "sync,0,0\nsync,100,100\nreading,{first},a,{value}\nreading,{last},a,{value}\n"
}

// The sheet that has these runs of one value, each from its first time to its last.
pub fn sheet_of(runs: [(Int, Int, Int)]) -> Text {
  var sheet = "time_us,value\r\n"
  for (first, last, value) in runs {
    for time in first.round_up(10)..=last by 10 { sheet.add("{time},{value}\r\n") }
  }

  sheet
}

// Downloads a version of sensor "a".
pub fn TestLab.sheet(self, version: Int) -> Text {
  @manager.get("{@path}/series/h/a/versions/{version}/sheet").body
}
