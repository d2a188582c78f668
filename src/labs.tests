import tasks
import server/scenarios { anonymous }
import ./scenes { sign_up, start_lab, with_server }

with scenarios

test "a member may start up to 20 labs" {
  with_server(() => {
    ann = sign_up("ann")
    expect anonymous().post("/labs", `{"name":"Optics"}`).status() == 401
    expect ann.post("/labs", `{"name":" "}`).status() == 400
    for _ in 0..20 {
      expect ann.post("/labs", `{"name":"Optics"}`).status() == 201
    }

    expect ann.post("/labs", `{"name":"Optics"}`).status() == 409
    expect ann.get("/labs").int_at("items.size") == 20
  })
}

test "a manager adds an analyst, who can look and leave but not manage" {
  with_server(() => {
    (lab, bo) = (start_lab("ann"), sign_up("bo"))
    members = "{lab.path}/members"
    ann_id = lab.manager.get(members).text_at("items.0.id")
    expect bo.get(members).status() == 404
    expect lab.set_member("nobody", "analyst").status() == 404

    bo_id = lab.set_member("bo", "analyst").text_at("id")
    expect bo.get("/labs").text_at("items.0.role") == "analyst"
    expect bo.get(members).int_at("items.size") == 2
    expect bo.post(members, `{"name":"bo","role":"manager"}`).status() == 403
    expect bo.delete("{members}/{ann_id}").status() == 403
    expect bo.delete("{members}/{bo_id}").status() == 204
    expect bo.get(members).status() == 404
  })
}

test "when both of a lab's managers leave at once, one has to stay" {
  with_server(() => {
    (lab, bo) = (start_lab("ann"), sign_up("bo"))
    managers = [lab.manager, bo]
    ids = ["ann", "bo"].map(name => lab.set_member(name, "manager").text_at("id"))
    statuses = simulate(only: [], () => {
      tasks.map_index(2, i => managers[i].delete("{lab.path}/members/{ids[i]}").status())
    })

    expect statuses.has(204) and statuses.has(409)
  })
}
