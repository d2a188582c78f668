import json
import server/scenarios
import ./scenes { start_lab, with_server }

with scenarios

test "a hub's tolerance and gap can be changed, but not its period" {
  with_server(() => {
    lab = start_lab("ann")
    expect lab.declare_hub("h", `{"period_us":10,"tolerance_us":2}`).status() == 200
    expect lab.declare_hub("h", `{"period_us":10,"tolerance_us":0,"max_gap_us":50}`).status() == 200
    expect lab.declare_hub("h", `{"period_us":20,"tolerance_us":9}`).status() == 409
    expect lab.manager.get("{lab.path}/hubs").body
      == `{"items":[{"name":"h","period_us":10,"tolerance_us":0,"max_gap_us":50}]}`
  })
}

test "a hub needs a good name, a period and a tolerance" {
  with_server(() => {
    lab = start_lab("ann")
    expect lab.declare_hub("-h", `{"period_us":10,"tolerance_us":2}`).status() == 404
    expect lab.declare_hub("h", `{"period_us":0,"tolerance_us":2}`).status() == 400
    expect lab.declare_hub("h", `{"period_us":10,"tolerance_us":-1}`).status() == 400
    expect lab.declare_hub("h", `{"period_us":10}`).status() == 400
  })
}

test "a hub's optional settings are shown, changed and removed, and a bad one changes nothing" {
  (name, least, largest) = each(
    ("max_drift_ppm", 0, 1_000_000),
    ("max_extrapolation_us", 0, (1 << 53) - 1),
    ("segment_us", 1, (1 << 53) - 1),
    ("max_seam_us", 1, (1 << 53) - 1),
  )
  plain = json.object().put("period_us", 10).put("tolerance_us", 2)
  with_server(() => {
    lab = start_lab("ann")
    for settings in [plain.put(name, least), plain.put(name, largest), plain] {
      shown = settings.finish().replace(`{`, `{"name":"h",`)
      expect lab.declare_hub("h", settings.finish()).body == shown
      for bad in [plain.put(name, least - 1), plain.put(name, 1.5), plain.put(name, largest + 1)] {
        expect lab.declare_hub("h", bad.finish()).status() == 400
      }

      expect lab.manager.get("{lab.path}/hubs").json_at("items") == "[{shown}]"
    }
  })
}

test "a list comes in pages" {
  with_server(() => {
    lab = start_lab("ann")
    for name in ["c", "a", "b"] {
      _ = lab.declare_hub(name, `{"period_us":1,"tolerance_us":0}`)
    }

    cursor = lab.manager.get("{lab.path}/hubs?limit=2").text_at("next")
    expect lab.manager.get("{lab.path}/hubs?limit=2&cursor={cursor}").body
      == `{"items":[{"name":"c","period_us":1,"tolerance_us":0}]}`
  })
}
