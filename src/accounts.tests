import server/scenarios { anonymous, as_user }
import ./scenes { start_lab, with_server }

with scenarios

test "logging in needs the password, and logging out ends just that session" {
  with_server(() => {
    lab = start_lab("ann")
    expect anonymous().post("/login", `{"name":"ann","password":"bad password"}`).status() == 401

    login = anonymous().post("/login", `{"name":"ann","password":"ann password"}`)
    session = as_user("ann elsewhere").with_login(login)
    expect session.get("/labs").text_at("items.0.name") == "ann's lab"
    expect session.post("/logout", "").status() == 204
    expect session.get("/labs").status() == 401
    expect lab.manager.get("/labs").status() == 200
  })
}
