import server/scenarios { kill, start }
import ./scenes { sign_up, start_lab_with_hub, with_server }

with scenarios

const contents = "sync,0,0\r\nsync,100,100\r\nreading,10,a,1.50\r\n"

test "a dump is saved once for each idempotency key, and kept byte for byte" {
  with_server(() => {
    lab = start_lab_with_hub("ann")
    sender = lab.manager.with_header("idempotency-key", "k")
    for _ in 0..2 {
      expect sender.post("{lab.path}/hubs/h/dumps", contents, :text).status() == 202
    }

    kill()
    start([])
    dumps = lab.manager.get("{lab.path}/dumps")
    expect dumps.int_at("items.size") == 1
    id = lab.outcome(dumps.text_at("items.0.id")).text_at("id")
    expect lab.manager.get("{lab.path}/dumps/{id}/raw").body == contents
  })
}

test "a dump needs a declared hub, and an analyst can't send one" {
  with_server(() => {
    (lab, bo) = (start_lab_with_hub("ann"), sign_up("bo"))
    _ = lab.set_member("bo", "analyst")
    expect lab.manager.post("{lab.path}/hubs/other/dumps", contents, :text).status() == 404
    expect bo.post("{lab.path}/hubs/h/dumps", contents, :text).status() == 403
    expect bo.get("{lab.path}/dumps").int_at("items.size") == 0
    expect bo.get("{lab.path}/dumps/nothing").status() == 404
  })
}
