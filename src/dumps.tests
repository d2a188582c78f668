import server/scenarios { kill, start, wait }
import ./scenes { sign_up, start_lab_with_hub, with_server }

with scenarios

const contents = "sync,0,0\r\nsync,100,100\r\nreading,10,a,1.50\r\n"

test "a dump is saved once for each idempotency key, and kept byte for byte" {
  with_server(() => {
    lab = start_lab_with_hub("ann")
    sender = lab.manager.with_header("idempotency-key", "k")
    for _ in 0..2 {
      expect sender.post("{lab.path}/hubs/h/dumps", contents, :text).status() == 202
    }

    kill()
    start([])
    dumps = lab.manager.get("{lab.path}/dumps")
    expect dumps.int_at("items.size") == 1
    id = lab.outcome(dumps.text_at("items.0.id")).text_at("id")
    expect lab.manager.get("{lab.path}/dumps/{id}/raw").body == contents
  })
}

test "an idempotency key is remembered for a day, and only for the caller who sent it" {
  with_server(() => {
    lab = start_lab_with_hub("ann")
    path = "{lab.path}/hubs/h/dumps"
    senders = [lab.add_collector("attic").0, lab.add_collector("cellar").0, lab.manager].map(
      client => client.with_header("idempotency-key", "k")
    )
    ids = senders.map(sender => sender.post(path, contents, :text).text_at("id"))
    expect Set.of(ids).size == 3

    wait(24h - 1m)
    expect senders[0].post(path, contents, :text).text_at("id") == ids[0]
    wait(1h + 1m)
    expect not ids.has(senders[0].post(path, contents, :text).text_at("id"))
  })
}

test "a retry that gets already_done was accepted the first time" {
  with_server(() => {
    (lab, other) = (start_lab_with_hub("ann"), start_lab_with_hub("bo"))
    sender = lab.manager.with_header("idempotency-key", "k")
    id = sender.post("{lab.path}/hubs/h/dumps", contents, :text).text_at("id")
    _ = other.manager.delete(
      "{other.path}/members/{other.set_member("ann", "analyst").text_at("id")}"
    )

    retry = sender.post("{lab.path}/hubs/h/dumps", contents, :text)
    expect retry.status() == 409 and retry.text_at("error") == "already_done"
    dumps = lab.manager.get("{lab.path}/dumps")
    expect dumps.int_at("items.size") == 1 and dumps.text_at("items.0.id") == id
  })
}

test "a dump needs a declared hub, and an analyst can't send one" {
  with_server(() => {
    (lab, bo) = (start_lab_with_hub("ann"), sign_up("bo"))
    _ = lab.set_member("bo", "analyst")
    expect lab.manager.post("{lab.path}/hubs/other/dumps", contents, :text).status() == 404
    expect bo.post("{lab.path}/hubs/h/dumps", contents, :text).status() == 403
    expect bo.get("{lab.path}/dumps").int_at("items.size") == 0
    expect bo.get("{lab.path}/dumps/nothing").status() == 404
  })
}
