// These tests find every route by themselves, including any that's added later.
import server/access_test { Customer }
import server/request_search
import server/scenarios
import ./scenes { sign_up, start_lab, with_server }

with scenarios

fn set_up_customer(name: Str) -> Customer {
  lab = start_lab(name)
  (analyst, spare) = (sign_up("{name}-analyst"), sign_up("{name}-spare"))
  _ = lab.set_member("{name}-analyst", "analyst")
  spare_id = lab.set_member("{name}-spare", "manager").text_at("id")
  _ = lab.declare_hub("{name}-hub", `{"period_us":10,"tolerance_us":2}`)
  (collector, _) = lab.add_collector("{name}-collector")
  for i, sender in [lab.manager, collector] {
    value = name.bytes.sum(letter => Int(letter)) * 1_000_003 + i  // It differs between labs.
    dump = "sync,0,0\nsync,100,100\nreading,10,{name}-sensor,1\nreading,30,{name}-sensor,{value}"
    id = sender.post("{lab.path}/hubs/{name}-hub/dumps", dump, :text).text_at("id")
    _ = lab.outcome(id)
    _ = sender.get("{lab.path}/dumps/{id}")
  }

  _ = lab.manager.get("{lab.path}/series/{name}-hub/{name}-sensor/versions/1/sheet")
  _ = lab.manager.get("{lab.path}/series/{name}-hub/{name}-sensor/compare?before=1&after=2")

  Customer {
    people: [lab.manager, analyst, collector],
    refused: [(analyst, "POST PUT DELETE /labs/:lab/*")],
    leavers: [(spare, lab.manager.new_request("DELETE", "{lab.path}/members/{spare_id}", ""))],
  }
}

test "each route keeps labs apart" {
  set_time_limit(5m)

  // An account isn't any one lab's. A manager may add anyone whose name they know.
  access_test.run(with_server, set_up_customer, [:shared_input("POST /labs/:lab/members", "name")])
}

test "no sequence of requests breaks a rule" (seed: request_search.Seed) {
  request_search.run(with_server, seed, set_up_customer)
}
