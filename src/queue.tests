// What becomes of accepted dumps when labs compete, and when things fail.
import io
import tasks
import server/scenarios {
  Reply, move_clock, power_loss, write_file, remove_file, set_disk_fault, start, wait,
}
import ./main
import ./scenes { TestHub, TestLab, every_ten, sign_up, start_lab_with_hub, with_server }
import ./texts { flat_dump, flat_sheet }

with scenarios

// Sends a dump whose value is `n`. Sending it again is a retry.
fn send(lab: TestLab, n: Int) -> Reply {
  lab.send_once("key-{n}", flat_dump(0, 20, n) + "reading,0,b,{n}\n")
}

fn count_waiting(lab: TestLab) -> Int {
  lab.manager.get("{lab.path}/dumps").body.count(`"waiting"`)
}

// Expects that each of these replies' dumps made one version of each sensor, in order of arrival.
fn expect_aligned_once_in_order(lab: TestLab, replies: [Reply]) {
  ids = replies.map(reply => reply.text_at("id"))
  for n, id in ids {
    (dump, version) = (lab.outcome(id), ids.count(other => other <= id))
    expect dump.int_at("versions.0.version") == version
      and dump.int_at("versions.1.version") == version
    expect lab.sheet(version) == flat_sheet([(0, 20, n)])
    expect lab.manager.get("{lab.path}/dumps/{id}/raw").body.starts_with(flat_dump(0, 20, n))
  }

  expect lab.manager.get("{lab.path}/dumps").int_at("items.size") == ids.size
}

test "dumps that two labs send at once are each aligned once, in order" {
  with_server(() => {
    labs = [start_lab_with_hub("ann"), start_lab_with_hub("bo")]
    replies = simulate(only: [], () => {
      sent = tasks.map_index(6, i => send(labs[i / 3], i % 3))
      wait(1s)
      sent
    })

    expect_aligned_once_in_order(labs[0], replies[..3])
    expect_aligned_once_in_order(labs[1], replies[3..])
  })
}

test "whatever fails, an accepted dump is aligned once, and an earlier version is unchanged" {
  set_time_limit(5m)
  with_server(() => {
    lab = start_lab_with_hub("ann")
    _ = lab.outcome(send(lab, 0).text_at("id"))
    replies = simulate(() => {
      sent = tasks.map_index(2, i => send(lab, i + 1))
      wait(1s)
      sent
    })

    for reply in replies {
      if reply.end is :status(202) {
        expect lab.outcome(reply.text_at("id")).text_at("status") == "aligned"
      }
    }

    // A collector that got no reply can't tell if its dump was saved, so it tries again.
    expect_aligned_once_in_order(lab, [0, 1, 2].map(n => send(lab, n)))
  })
}

// The server's work takes no simulated time, so a slow disk is what lets a backlog build up.
test "a lab's single dump doesn't wait for other labs' backlogs, even with one worker" {
  scenarios.run(main.main, settings: ["WORKERS=1"], () => {
    busy = [start_lab_with_hub("ann"), start_lab_with_hub("bo")]
    quiet = start_lab_with_hub("cy")
    set_disk_fault(:slow(100ms))
    _ = tasks.map_index(80, i => send(busy[i % 2], i))

    id = quiet.upload(flat_dump(0, 20, 1))
    backlogs = busy.map(count_waiting)
    expect quiet.outcome(id).text_at("status") == "aligned"
    for i, lab in busy {
      expect backlogs[i] >= 20 and count_waiting(lab) >= backlogs[i] - 3
    }
  })
}

test "a lab's small dump doesn't wait for another's large uploads" {
  with_server(() => {
    (busy, quiet) = (start_lab_with_hub("ann"), start_lab_with_hub("bo"))
    large = flat_dump(0, 20, 1) + "#".repeat(1 << 20)
    set_disk_fault(:slow(100ms))
    (large_ids, small_id) = tasks.all(
      () => tasks.map_index(8, _ => busy.upload(large)),
      () => {
        _ = tasks.sleep(50ms)
        quiet.upload(flat_dump(0, 20, 1))
      },
    )

    // Ids are in the order that the store accepted their dumps.
    expect large_ids.count(id => id < small_id) == 1
    expect large_ids.all(id => busy.outcome(id).text_at("status") == "aligned")
  })
}

test "a repair isn't overwritten by a dump that was sent before it" {
  with_server(() => {
    lab = start_lab_with_hub("ann")
    (collector, _) = lab.add_collector("attic")
    faulty = flat_dump(0, 20, 1) + "#".repeat(1 << 20)
    set_disk_fault(:slow(100ms))
    (replies, repair) = tasks.all(
      () => tasks.map_index(6, _ => collector.post("{lab.path}/hubs/h/dumps", faulty, :text)),
      () => {
        _ = tasks.sleep(250ms)
        lab.upload(flat_dump(0, 20, 2))
      },
    )

    for reply in replies { _ = lab.outcome(reply.text_at("id")) }

    expect lab.outcome(repair).int_at("versions.0.version") == 7
    expect lab.sheet(7) == flat_sheet([(0, 20, 2)])
  })
}

type Sender = manager | collector | other_collector

table DumpSize | padding: Int {
  small        | 0
  medium       | 600_000
  large        | 1_100_000
}

data Upload { sender: Sender, size: DumpSize }

test "a hub's dumps make versions in the order that they were sent, whoever sends them" (
  drawn: List<Upload>,
) {
  set_time_limit(2m)
  (burst, uploads) = (10, drawn.first_items(5))
  with_server(() => {
    lab = start_lab_with_hub("ann")
    senders = [lab.manager, lab.add_collector("attic").0, lab.add_collector("cellar").0]
    path = "{lab.path}/hubs/h/dumps"
    large = flat_dump(0, 20, -1) + "#".repeat(DumpSize.large.padding)
    set_disk_fault(:slow(100ms))

    // A burst keeps the later uploads waiting. Nobody waits for a reply, but each pause is long
    // enough for the server to have read the last byte of the upload before.
    (_, replies) = tasks.all(
      () => tasks.map_index(burst, _ => senders[1].post(path, large, :text)),
      () => tasks.map_index(uploads.size, n => {
        _ = tasks.sleep(250ms * (n + 1))
        contents = flat_dump(0, 20, n) + "#".repeat(uploads[n].size.padding)
        senders[Int(uploads[n].sender)].post(path, contents, :text)
      }),
    )

    for n, reply in replies {
      expect lab.outcome(reply.text_at("id")).int_at("versions.0.version") == burst + n + 1
      expect lab.sheet(burst + n + 1) == flat_sheet([(0, 20, n)])
    }
  })
}

test "a stranger's upload is refused without joining the lab's line" {
  with_server(() => {
    (lab, stranger) = (start_lab_with_hub("ann"), sign_up("bo"))
    large = flat_dump(0, 20, 1) + "#".repeat(1 << 20)
    set_disk_fault(:slow(1s))
    _ = tasks.all(
      () => tasks.map_index(4, _ => lab.upload(large)),
      () => {
        _ = tasks.sleep(50ms)
        sent = Clock.monotonic()
        expect stranger.post("{lab.path}/hubs/h/dumps", large, :text).status() == 404
        expect Clock.monotonic() - sent < 100ms
      },
    )
  })
}

test "a large upload that never gets its turn is refused, and isn't saved" {
  with_server(() => {
    lab = start_lab_with_hub("ann")
    large = flat_dump(0, 20, 1) + "#".repeat(1 << 20)
    sender = lab.manager.with_timeout(10m)
    set_disk_fault(:slow(20s))
    statuses =
      tasks.map_index(14, _ => sender.post("{lab.path}/hubs/h/dumps", large, :text).status())
    set_disk_fault(:ok)

    (accepted, refused) = (statuses.count(it => it == 202), statuses.count(it => it == 429))
    expect accepted > 0 and refused > 0 and accepted + refused == 14
    expect lab.manager.get("{lab.path}/dumps").int_at("items.size") == accepted
  })
}

test "a backlog keeps its order through a power loss, and a clock that's set back" {
  with_server(() => {
    lab = start_lab_with_hub("ann")
    set_disk_fault(:slow(100ms))
    var replies = tasks.map_index(10, n => send(lab, n))
    expect count_waiting(lab) >= 5

    power_loss()
    move_clock(-2h)
    start([])
    replies.push(send(lab, 10))
    expect lab.outcome(replies[10].text_at("id")).int_at("versions.0.version") == 11
    expect_aligned_once_in_order(lab, replies)
  })
}

test "a dump is aligned as its hub was declared when it arrived" {
  with_server(() => {
    lab = start_lab_with_hub("ann")
    set_disk_fault(:slow(100ms))
    _ = tasks.map_index(20, n => send(lab, n))
    id = lab.upload("sync,0,0\nsync,50,54\nsync,100,100\nreading,10,a,1\n")
    lab.set_hub(TestHub { ..every_ten, tolerance_us: 0 })
    expect count_waiting(lab) > 0
    expect lab.outcome(id).text_at("status") == "aligned"
  })
}

test "a dump is held to the limits that its hub had when it arrived" {
  with_server(() => {
    lab = start_lab_with_hub("ann")
    set_disk_fault(:slow(100ms))
    _ = tasks.map_index(20, n => send(lab, n))
    drifting = "sync,0,0\nsync,100,101\nreading,10,a,1\n"
    before = lab.upload(drifting)
    lab.set_hub(TestHub { ..every_ten, max_drift_ppm: 0 })
    during = lab.upload(drifting)
    lab.set_hub(every_ten)
    expect count_waiting(lab) >= 2

    expect lab.outcome(before).text_at("status") == "aligned"
    expect lab.outcome(during).text_at("failure.code") == "drift_too_large"
  })
}

test "a dump that the server can't file fails in the end, and its lab's later dumps go on" {
  with_server(() => {
    lab = start_lab_with_hub("ann")
    _ = lab.align(flat_dump(0, 20, 1))
    io.rename("data/blobs", "data/moved")
    write_file("data/blobs", "not a folder")
    (stuck, later) = (lab.upload(flat_dump(0, 20, 2)), lab.upload(flat_dump(0, 20, 3)))
    wait(150m)
    expect lab.outcome(stuck).text_at("failure.code") == "server_fault"

    remove_file("data/blobs")
    io.rename("data/moved", "data/blobs")
    expect lab.outcome(later).int_at("versions.0.version") == 2
  })
}

test "a backlog outlasts a disk that's full for a day" {
  with_server(() => {
    lab = start_lab_with_hub("ann")
    set_disk_fault(:slow(100ms))
    replies = tasks.map_index(10, n => send(lab, n))
    set_disk_fault(:full)
    wait(24h)
    expect count_waiting(lab) >= 5

    set_disk_fault(:ok)
    expect_aligned_once_in_order(lab, replies)
  })
}
