// These tests run the real server on a simulated network, disk and clock.
import server/scenarios { TestClient, anonymous, as_user }

fn with_server(scene: fn()) { scenarios.run(main, scene) }

fn sign_up(name: Str) -> TestClient {
  as_user(name).with_login(anonymous().post("/join", "name={name}&password={name}+password", :form))
}

test "a member may start up to 20 labs" with scenarios {
  with_server(() => {
    ann = sign_up("ann")
    expect anonymous().post("/labs", `{"name":"Optics"}`).status() == 401
    expect ann.post("/labs", `{"name":" "}`).status() == 400
    for _ in 0..20 {
      expect ann.post("/labs", `{"name":"Optics"}`).status() == 201
    }

    expect ann.post("/labs", `{"name":"Optics"}`).status() == 409
  })
}
