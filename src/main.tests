// The first two tests find every route by themselves, including any that's added later.
import server/access_test { Customer }
import server/request_search
import server/scenarios { TestClient, anonymous }
import ./scenes { TestLab, sign_up, start_lab, start_lab_with_hub, with_server }
import ./texts { flat_dump }

with scenarios

fn set_up_customer(name: Str) -> Customer {
  lab = start_lab(name)
  (analyst, spare) = (sign_up("{name}-analyst"), sign_up("{name}-spare"))
  _ = lab.set_member("{name}-analyst", "analyst")
  spare_id = lab.set_member("{name}-spare", "manager").text_at("id")
  _ = lab.declare_hub("{name}-hub", `{"period_us":10,"tolerance_us":2}`)
  (collector, _) = lab.add_collector("{name}-collector")
  for i, sender in [lab.manager, collector] {
    value = name.bytes.sum(letter => Int(letter)) * 1_000_003 + i  // It differs between labs.
    dump = "sync,0,0\nsync,100,100\nreading,10,{name}-sensor,1\nreading,30,{name}-sensor,{value}\n"
    id = sender.post("{lab.path}/hubs/{name}-hub/dumps", dump, :text).text_at("id")
    _ = lab.outcome(id)
    _ = sender.get("{lab.path}/dumps/{id}")
  }

  _ = lab.manager.get("{lab.path}/series/{name}-hub/{name}-sensor/versions/1/sheet")
  _ = lab.manager.get("{lab.path}/series/{name}-hub/{name}-sensor/compare?before=1&after=2")

  Customer {
    people: [lab.manager, analyst, collector],
    refused: [(analyst, "POST PUT DELETE /labs/:lab/*")],
    leavers: [(spare, lab.manager.new_request("DELETE", "{lab.path}/members/{spare_id}", ""))],
  }
}

test "each route keeps labs apart" {
  set_time_limit(5m)

  // An account isn't any one lab's. A manager may add anyone whose name they know.
  access_test.run(with_server, set_up_customer, [:shared_input("POST /labs/:lab/members", "name")])
}

test "no sequence of requests breaks a rule" (seed: request_search.Seed) {
  request_search.run(with_server, seed, set_up_customer)
}

const reads = [
  "members", "hubs", "keys", "dumps", "dumps?limit=1", "series", "series/h/a/versions",
  "series/h/hidden/versions", "series/h/a/versions/1/sheet", "series/h/a/versions/2/sheet",
  "series/h/a/compare?before=1&after=2",
]

// Returns the status and body of the reply to each thing that an outsider might try on a lab.
fn probe(outsider: TestClient, lab: Str, dump: Str) -> List<(Int, Text)> {
  var replies = reads.map(path => outsider.get("{lab}/{path}"))
  replies.append([
    outsider.get("{lab}/dumps/{dump}"),
    outsider.get("{lab}/dumps/{dump}/raw"),
    outsider.put("{lab}/hubs/h", `{"period_us":7,"tolerance_us":2}`),
    outsider.post("{lab}/hubs/h/dumps", flat_dump(0, 20, 9), :text),
    outsider.post("{lab}/members", `{"name":"cy","role":"analyst"}`),
    outsider.post("{lab}/keys", `{"label":"mine"}`),
    outsider.delete("{lab}/members/nobody"),
    outsider.delete("{lab}/keys/nothing"),
  ])

  replies.map(reply => (reply.status(), reply.body))
}

fn own_view(lab: TestLab, dump: Str) -> List<Text> {
  paths = reads.map(path => "{lab.path}/{path}")
    + ["/labs", "{lab.path}/dumps/{dump}", "{lab.path}/dumps/{dump}/raw"]
  paths.map(path => lab.manager.get(path).body)
}

// A count or a refusal can give away what the access test wouldn't recognize. `two_worlds` would
// find the routes by itself, but it tries every word in each of a sheet's four inputs, and runs
// past a test's limits.
test "to an outsider, a lab that's full of data is like one that was never started" {
  with_server(() => {
    (other, _) = (start_lab_with_hub("bo"), sign_up("cy"))
    (collector, _) = other.add_collector("attic")
    _ = other.align(flat_dump(0, 20, 1))
    before = own_view(other, "nothing")

    // It has a hub and a sensor of the same names as the other lab's.
    lab = start_lab_with_hub("ann")
    _ = lab.set_member("cy", "analyst")
    _ = lab.add_collector("cellar")
    dumps = [flat_dump(0, 20, 2), flat_dump(10, 40, 3) + "reading,0,hidden,1\n", "nonsense\n"]
    ids = dumps.map(dump => lab.align(dump).text_at("id"))

    for id in ids {
      expect own_view(other, id) == before
      for outsider in [other.manager, collector, anonymous()] {
        expect probe(outsider, lab.path, id) == probe(outsider, "/labs/nowhere", "nothing")
      }
    }
  })
}
