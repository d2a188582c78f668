import io
import server/scenarios { read_file_bytes }
import ./one_series { add_dump, every_microsecond, lab_viewer }
import ./scenes { TestHub, start_lab_with_hub, with_server }
import ./state { Hub }
import ./texts { dump_with }

fn count_attachments_with(contents: Str) -> Int {
  io.list_names("data/blobs").count(name => {
    read_file_bytes("data/blobs/{name}") is some(stored) and stored.contains(contents)
  })
}

test "each sensor in a dump gets a new version" with scenarios {
  with_server(() => {
    lab = start_lab_with_hub("ann")
    first = lab.align("sync,0,0\nreading,0,a,1\nsync,50,54\nreading,90,a,2\nsync,100,100\n")
    expect first.text_at("status") == "aligned"
    expect first.json_at("clock") == `{"pulses":3,"drift_ppm":0,"worst_error_us":2}`
    expect first.json_at("versions") == `[{"sensor":"a","version":1,"samples":9}]`

    second = lab.align("sync,0,0\nsync,100,100\nreading,0,b,1\nreading,5,a,2\n")
    expect second.json_at("versions")
      == `[{"sensor":"b","version":1,"samples":1},{"sensor":"a","version":2,"samples":0}]`
  })
}

test "a dump whose pulse misses names it, writes no version and isn't kept" with scenarios {
  with_server(() => {
    lab = start_lab_with_hub("ann")
    _ = lab.align("sync,0,0\nsync,100,100\nreading,0,other,1\n")
    contents = "reading,0,a,1\nsync,0,0\nsync,50,50\nsync,100,109\nsync,150,150\nsync,200,200 \n"
    failed = lab.align(contents)
    expect failed.text_at("status") == "failed"
    expect failed.text_at("failure.code") == "pulse_misses" and failed.int_at("failure.line") == 4
    expect failed.json_at("failure.pulse")
      == `{"number":3,"hub_time_us":100,"reference_time_us":109}`
    expect lab.manager.get("{lab.path}/dumps/{failed.text_at("id")}/raw").status() == 404
    expect count_attachments_with(contents) == 0

    lab.set_hub(TestHub { period_us: 10, tolerance_us: 5 })
    expect lab.align(contents).int_at("versions.0.version") == 1
    expect count_attachments_with(contents) == 1
  })
}

test "a lab can't go past its quota of samples" {
  var state = State()
  state.usage.put("lab", Usage { samples: max_samples_per_lab - 1 })
  statuses = [0, 0].map(time => add_dump(edit state, dump_with([(time, 1)]), every_microsecond).1)
  expect statuses[0] is :aligned(_)
  expect statuses[1] == :failed(Failure { reason: :over_quota })
}

test "a seam's samples count toward the lab's quota" {
  var state = State()
  state.usage.put("lab", Usage { samples: max_samples_per_lab - 4 })
  hub = Hub { ..every_microsecond, max_seam: 9 }
  statuses = [0, 4, 3].map(time => add_dump(edit state, dump_with([(time, 1)]), hub).1)
  expect statuses[1] == :failed(Failure { reason: :over_quota })
  expect statuses[2] is :aligned(_) and state.usage_of("lab").samples == max_samples_per_lab
}

test "a waiting dump counts toward the quota of bytes, and a failed one is let go" {
  var state = State(), tx = saved_state.fake_tx("", Moment.epoch())
  state.usage.put("lab", Usage { raw_bytes: max_raw_bytes_per_lab - 100_000 })
  viewer = lab_viewer()
  dump = Dump { hub: "h", settings: every_microsecond, received_at: Moment.epoch(), size: 100_000 }
  contents = List.filled_by(100_000, i => u8(i % 251))

  id = enqueue(edit state, edit tx, viewer, dump, contents)
  expect inbox.contents_of(state, viewer, id) == contents
  expect enqueue(edit state, edit tx, viewer, dump, contents) fails error.Error { status: 403, .. }

  save(edit state, edit tx, DumpId { lab: "lab", id }, :failed(Failure { reason: :bad_record }))
  expect state.inbox.size() == 0
  _ = enqueue(edit state, edit tx, viewer, dump, contents)
}
