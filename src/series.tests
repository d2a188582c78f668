import server/scenarios
import ./scenes { TestHub, every_ten, sign_up, start_lab_with_hub, with_server }
import ./texts { dump_with, flat_dump, flat_sheet, reading_lines, sheet_with, sync_lines }

with scenarios

test "a drifting hub's readings come back as a sheet on the reference timebase" {
  with_server(() => {
    lab = start_lab_with_hub("ann")
    _ = lab.align(
      "sync,0,1000\nreading,10,a,1\nreading,50,a,-4\nreading,80,a,1e-7\nsync,100,1050\n"
    )
    sheet = lab.series("versions/1/sheet")
    expect sheet.header("content-disposition").contains("h-a-v1.csv")
    expect sheet.body
      == "time_us,value\r\n1010,-0.25\r\n1020,-2.75\r\n1030,-2.6666666333333335\r\n1040,1e-7\r\n"
  })
}

test "a re-upload replaces only its own span of its own sensors" {
  with_server(() => {
    lab = start_lab_with_hub("ann")
    _ = lab.align(flat_dump(0, 60, 1) + "reading,0,b,7\nreading,60,b,7\n")
    repair = lab.align(flat_dump(15, 40, 2)).text_at("id")
    _ = lab.align(flat_dump(60, 80, 3))

    expect lab.sheet(1) == flat_sheet([(0, 60, 1)])
    expect lab.sheet(2) == flat_sheet([(0, 10, 1), (20, 40, 2), (50, 60, 1)])
    expect lab.sheet(3) == flat_sheet([(0, 10, 1), (20, 40, 2), (50, 50, 1), (60, 80, 3)])
    expect lab.manager.get("{lab.path}/series").json_at("items")
      == `[{"hub":"h","sensor":"a","latest_version":3},{"hub":"h","sensor":"b","latest_version":1}]`

    versions = lab.series("versions")
    expect versions.int_at("items.size") == 3 and versions.text_at("items.1.dump") == repair
    expect versions.int_at("items.1.from_us") == 15 and versions.int_at("items.1.to_us") == 40
  })
}

test "a gap in a re-upload removes the earlier samples there" {
  with_server(() => {
    lab = start_lab_with_hub("ann")
    _ = lab.align(flat_dump(0, 60, 1))
    lab.set_hub(TestHub { ..every_ten, max_gap_us: 25 })
    _ = lab.align(flat_dump(10, 40, 2))
    expect lab.sheet(2) == flat_sheet([(0, 0, 1), (10, 10, 2), (40, 40, 2), (50, 60, 1)])
  })
}

test "max_gap_us goes by corrected times, so a little drift can empty a span" {
  readings = [(50, 1), (150, 2), (250, 3)]
  with_server(() => {
    lab = start_lab_with_hub("ann", TestHub { max_gap_us: 100 })
    _ = lab.align(dump_with(readings))
    expect lab.sheet(1) == "time_us,value\r\n100,1.5\r\n200,2.5\r\n"

    drifting = lab.align(sync_lines([(0, 0), (10_000, 10_100)]) + reading_lines(readings))
    expect drifting.text_at("status") == "aligned" and drifting.int_at("versions.0.samples") == 0
    versions = lab.series("versions")
    expect versions.int_at("items.0.from_us") == 51 and versions.int_at("items.0.to_us") == 253
    expect lab.sheet(2) == sheet_with([])
    expect lab.series("compare?before=1&after=2").json_at("differences")
      == `[{"time_us":100,"before":1.5,"after":null},{"time_us":200,"before":2.5,"after":null}]`
  })
}

test "samples that were put at the wrong time outlast their repair" {
  readings = [(0, 0), (200, 20)]
  with_server(() => {
    lab = start_lab_with_hub("ann", TestHub {})
    _ = lab.align(sync_lines([(0, 700), (10_000, 10_700)]) + reading_lines(readings))
    _ = lab.align(dump_with(readings))
    expect lab.sheet(2)
      == sheet_with([(0, 0), (100, 10), (200, 20), (700, 0), (800, 10), (900, 20)])
  })
}

test "a sheet can be cut to a window, wherever that falls in its blocks" {
  with_server(() => {
    lab = start_lab_with_hub("ann")
    _ = lab.align(flat_dump(100, 30_000, 1))
    path = "{lab.path}/series/h/a/versions/1/sheet"
    expect lab.sheet(1) == flat_sheet([(100, 30_000, 1)])
    for (from, to) in [(10_330, 10_340), (10_335, 20_585), (10_340, 10_340), (10_331, 10_339)] {
      expect lab.manager.get("{path}?from_us={from}&to_us={to}").body == flat_sheet([(from, to, 1)])
    }

    expect lab.manager.get("{path}?from_us=2&to_us=1").status() == 400
  })
}

test "a version that doesn't exist isn't found" {
  with_server(() => {
    lab = start_lab_with_hub("ann")
    _ = lab.align(flat_dump(0, 10, 1))
    for path in ["a/versions/0/sheet", "a/versions/2/sheet", "b/versions/1/sheet", "b/versions"] {
      expect lab.manager.get("{lab.path}/series/h/{path}").status() == 404
    }
  })
}

test "two versions are compared sample by sample" {
  with_server(() => {
    lab = start_lab_with_hub("ann")
    _ = lab.align(flat_dump(0, 20, 1))
    _ = lab.align(flat_dump(20, 30, 2))
    _ = lab.align(flat_dump(20, 30, 2))
    path = "{lab.path}/series/h/a/compare"
    expect lab.manager.get("{path}?before=1&after=2").body
      == `{"differences":[{"time_us":20,"before":1,"after":2},{"time_us":30,"before":null,"after":2}]}`
    expect lab.manager.get("{path}?before=3&after=1&limit=1").body
      == `{"differences":[{"time_us":20,"before":2,"after":1}],"next_from_us":30}`
    expect lab.manager.get("{path}?before=1&after=2&from_us=30").int_at("differences.size") == 1
    expect lab.manager.get("{path}?before=2&after=3").body == `{"differences":[]}`
    expect lab.manager.get("{path}?before=1&after=4").status() == 404
    expect lab.manager.get("{path}?before=0&after=1").status() == 404
    expect lab.manager.get("{path}?before=1").status() == 400
  })
}

test "a sheet of several batches has each sample once" {
  with_server(() => {
    lab = start_lab_with_hub("ann")
    _ = lab.align(flat_dump(0, 200_000, 1))
    _ = lab.align(flat_dump(99_990, 100_000, 2))
    expect lab.sheet(2) == flat_sheet([(0, 99_980, 1), (99_990, 100_000, 2), (100_010, 200_000, 1)])
  })
}

test "an analyst can read the lab's series, and nobody outside it can" {
  with_server(() => {
    (lab, other, analyst) = (start_lab_with_hub("ann"), start_lab_with_hub("bo"), sign_up("cy"))
    _ = lab.set_member("cy", "analyst")
    _ = lab.align(flat_dump(0, 10, 1))
    (collector, _) = lab.add_collector("attic")
    for path in ["versions", "versions/1/sheet", "compare?before=1&after=1"] {
      expect analyst.get("{lab.path}/series/h/a/{path}").status() == 200
      expect collector.get("{lab.path}/series/h/a/{path}").status() == 401
      expect other.manager.get("{lab.path}/series/h/a/{path}").status() == 404
      expect other.manager.get("{other.path}/series/h/a/{path}").status() == 404
    }
  })
}
