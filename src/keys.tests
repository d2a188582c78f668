import tasks
import server/scenarios { set_disk_fault, wait }
import ./scenes { TestLab, sign_up, start_lab_with_hub, with_server }

with scenarios

const contents = "sync,0,0\nsync,100,100\nreading,10,a,1\n"

test "a key uploads to its own lab and follows the dump, and does nothing else" {
  with_server(() => {
    (lab, other) = (start_lab_with_hub("ann"), start_lab_with_hub("bo"))
    (collector, _) = lab.add_collector("attic")
    id = collector.post("{lab.path}/hubs/h/dumps", contents, :text).text_at("id")
    expect collector.get("{lab.path}/dumps/{id}").status() == 200
    expect collector.post("{other.path}/hubs/h/dumps", contents, :text).status() == 404
    expect collector.get("{lab.path}/dumps/{id}/raw").status() == 401
    expect collector.post("{lab.path}/keys", `{"label":"more"}`).status() == 401
    expect collector.post("/labs", `{"name":"Mine"}`).status() == 401
  })
}

test "a revoked key stops working" {
  with_server(() => {
    lab = start_lab_with_hub("ann")
    (collector, id) = lab.add_collector("attic")
    expect lab.manager.get("{lab.path}/keys").text_at("items.0.label") == "attic"
    dump = collector.post("{lab.path}/hubs/h/dumps", contents, :text).text_at("id")
    expect lab.manager.delete("{lab.path}/keys/{id}").status() == 204
    expect collector.get("{lab.path}/dumps/{dump}").status() == 401
    expect collector.post("{lab.path}/hubs/h/dumps", contents, :text).status() == 401
  })
}

test "a removed manager's key works until it's revoked" {
  with_server(() => {
    (lab, bo) = (start_lab_with_hub("ann"), sign_up("bo"))
    member = lab.set_member("bo", "manager").text_at("id")
    (collector, key) = TestLab { ..lab, manager: bo }.add_collector("attic")
    expect lab.manager.delete("{lab.path}/members/{member}").status() == 204

    path = "{lab.path}/hubs/h/dumps"
    expect bo.post(path, contents, :text).status() == 404
    expect collector.post(path, contents, :text).status() == 202
    expect lab.manager.delete("{lab.path}/keys/{key}").status() == 204
    expect collector.post(path, contents, :text).status() == 401
  })
}

test "only a manager makes a key, and an old session needs the password" {
  with_server(() => {
    (lab, bo) = (start_lab_with_hub("ann"), sign_up("bo"))
    keys = "{lab.path}/keys"
    expect bo.post(keys, `{"label":"a"}`).status() == 404
    _ = lab.set_member("bo", "analyst")
    expect bo.post(keys, `{"label":"a"}`).status() == 403

    wait(1h, jumps: 2)
    expect lab.manager.post(keys, `{"label":"a"}`).status() == 403
    expect lab.manager.post(keys, `{"label":"a","password":"ann password"}`).status() == 201
    expect lab.manager.get(keys).int_at("items.size") == 1
  })
}

test "only a manager learns that a lab has all the keys that it may" {
  with_server(() => {
    (lab, bo) = (start_lab_with_hub("ann"), sign_up("bo"))
    keys = "{lab.path}/keys"
    for _ in 0..100 {
      expect lab.manager.post(keys, `{"label":"a"}`).status() == 201
    }

    expect lab.manager.post(keys, `{"label":"a"}`).text_at("error") == "too_many_keys"
    expect bo.post(keys, `{"label":"a"}`).status() == 404
    _ = lab.set_member("bo", "analyst")
    expect bo.post(keys, `{"label":"a"}`).status() == 403
  })
}

test "a manager who's removed while their request waits gets no key" {
  with_server(() => {
    (lab, bo) = (start_lab_with_hub("ann"), sign_up("bo"))
    id = lab.set_member("bo", "manager").text_at("id")
    set_disk_fault(:slow(100ms))
    (_, key) = tasks.all(
      () => lab.manager.delete("{lab.path}/members/{id}"),
      () => {
        _ = tasks.sleep(20ms)
        bo.post("{lab.path}/keys", `{"label":"a"}`)
      },
    )

    expect key.status() == 404
    expect lab.manager.get("{lab.path}/keys").int_at("items.size") == 0
  })
}
