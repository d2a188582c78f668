// These tests break each rule in `State.rules` on purpose. The routes never do, so nothing else
// would notice if a rule were weakened or removed.

// Returns the first rule that `user_id` would break by making this edit to `before`.
fn rule_broken(before: State, user_id: Str, make_edit: fn(edit State)) -> Text? {
  var after = copy before, tx = saved_state.fake_tx(user_id, Moment.epoch())
  make_edit(edit after)
  saved_state.run_rules(before, after, edit tx)
  tx.broken_rule.map(rule => copy Str(rule.text()))
}

fn is_allowed(before: State, user_id: Str, make_edit: fn(edit State)) -> Bool {
  rule_broken(before, user_id, make_edit) is none
}

fn add_lab(edit state: State) {
  state.labs.insert("lab", Private("lab", Lab { name: "Optics", founder: "ann" }))
  state.set_role("lab", "ann", :manager)
}

// Ann is the lab's manager, and Bo is an analyst.
fn with_lab() -> State {
  var state = State {}
  add_lab(edit state)
  state.set_role("lab", "bo", :analyst)
  state
}

test "a lab is never changed or removed" {
  expect is_allowed(State {}, "ann", add_lab)
  expect not is_allowed(with_lab(), "ann", state => state.labs.remove("lab"))
}

test "only a manager decides who is in a lab" {
  expect is_allowed(with_lab(), "ann", state => state.set_role("lab", "cy", :manager))
  expect is_allowed(with_lab(), "bo", state => state.remove_member("lab", "bo"))
  expect not is_allowed(with_lab(), "bo", state => state.set_role("lab", "bo", :manager))
  expect not is_allowed(with_lab(), "cy", state => state.set_role("lab", "cy", :analyst))
  expect not is_allowed(with_lab(), "cy", state => state.remove_member("lab", "bo"))
}

test "a lab has a manager, and at most 1,000 members" {
  expect not is_allowed(with_lab(), "ann", state => state.set_role("lab", "ann", :analyst))
  count = each(998, 999)
  expect (count == 998) == is_allowed(with_lab(), "ann", state => {
    for i in 0..count { state.set_role("lab", "{i}", :analyst) }
  })
}

const hub = Hub { grid: Grid { period: 10 }, tolerance: 2 }

fn put_hub(edit state: State, settings: Hub) {
  state.hubs.put(("lab", "h"), Private("lab", settings))
}

test "only a manager declares a hub" {
  user = each("ann", "bo", "")
  expect (user == "ann") == is_allowed(with_lab(), user, state => put_hub(edit state, hub))
}

test "a hub is never removed, and keeps its period" {
  var state = with_lab()
  put_hub(edit state, hub)
  expect is_allowed(state, "ann", after => put_hub(edit after, Hub { ..hub, tolerance: 3 }))
  expect not is_allowed(state, "ann", after => put_hub(edit after, Hub {
    ..hub,
    grid: Grid { period: 5 },
  }))

  expect not is_allowed(state, "ann", after => after.hubs.remove(("lab", "h")))
}

const series = SeriesId { lab: "lab", hub: "h", sensor: "a" }
const failed: Status = :failed(Failure { reason: :pulse_misses })
const clock = ClockReport { pulses: 2, drift_ppm: 0.0, worst_error_us: 0 }
const aligned: Status = :aligned(Aligned { clock, versions: [] })

fn dump_with(take status: Status) -> Dump {
  file = attachments.fake_file("abcd")
  Dump { hub: "h", settings: hub, received_at: Moment.epoch(), size: 4, file, status }
}

fn put_dump(edit state: State, id: Str, status: Status) {
  state.dumps.put(("lab", id), Private("lab", dump_with(status)))
}

fn put_block(edit state: State, number: Int, key: Int, times: [Int]) {
  block = times.map(time => Sample { time, value: 1.0 })
  state.blocks.put((series, number, key), Private("lab", block))
}

fn put_latest(edit state: State, number: Int) {
  state.latest.put(("lab", "h", "a"), Private("lab", number))
}

// Ends a dump with this status, and saves a version from it that spans 10 to 50, with no blocks.
fn put_version(edit state: State, dump: Str, status: Status, number: Int, sample_count: Int) {
  put_dump(edit state, dump, status)
  span = Span { first: 10, last: 50 }
  version = Version { dump, span, sample_count, created_at: Moment.epoch() }
  state.versions.put((series, number), Private("lab", version))
  put_latest(edit state, number)
}

// The same, with one sample.
fn finish(edit state: State, dump: Str, status: Status, number: Int) {
  put_version(edit state, dump, status, number, 1)
  put_block(edit state, number, 10, [10])
}

// Returns the first rule that this edit breaks, once the dump "first" has made version 1 and while
// the dump "second" is waiting. The tests name the rule, or another could hide that it had gone.
fn after_version_1(make_edit: fn(edit State)) -> Text? {
  var state = with_lab()
  put_hub(edit state, hub)
  finish(edit state, "first", aligned, 1)
  put_dump(edit state, "second", :waiting)
  rule_broken(state, "", make_edit)
}

test "versions are only added, one after another" {
  fixed = "a version is never changed or removed"
  expect after_version_1(state => finish(edit state, "second", aligned, 2)) is none
  expect after_version_1(state => finish(edit state, "second", aligned, 1)) == fixed
  expect after_version_1(state => state.versions.remove((series, 1))) == fixed
  expect after_version_1(state => finish(edit state, "second", aligned, each(0, 3)))
    == "versions are numbered from 1, with none skipped"
}

test "a series' latest number is its highest version" {
  rule = "a series' latest number is its highest version"
  expect after_version_1(state => put_latest(edit state, each(0, 2))) == rule
  expect after_version_1(state => state.latest.remove(("lab", "h", "a"))) == rule
  expect rule == after_version_1(state => {
    finish(edit state, "second", aligned, 2)
    put_latest(edit state, 1)
  })
}

test "a version's samples never change" {
  rule = "samples are only saved along with their version"
  expect after_version_1(state => state.blocks.remove((series, 1, 10))) == rule
  expect after_version_1(state => put_block(edit state, each(1, 2), 20, [20])) == rule
}

// Saves version 2 with these blocks, each of which is its key and its samples' times.
fn after_saving(sample_count: Int, blocks: [(Int, List<Int>)]) -> Text? {
  after_version_1(state => {
    put_version(edit state, "second", aligned, 2, sample_count)
    for (key, times) in blocks { put_block(edit state, 2, key, times) }
  })
}

test "a version's samples are in order, on its hub's grid and in its span or seam" {
  rule = "a version's samples are in order, on its hub's grid and in its span or seam"
  expect after_saving(0, []) is none
  expect after_saving(4, [(10, [10, 20]), (40, [40, 50])]) is none
  expect after_saving(3, [(10, [10, 30, 20])]) == rule
  expect after_saving(2, [(10, [10, 10])]) == rule
  expect after_saving(3, [(10, [10, 20]), (20, [20])]) == rule  // a time in two blocks
  expect after_saving(3, [(10, [10, 30]), (20, [20])]) == rule  // a block inside another
  expect after_saving(2, [(10, [10, 25])]) == rule
  expect after_saving(1, [(0, [0])]) == rule
  expect after_saving(2, [(50, [50, 60])]) == rule
  expect after_saving(1, [(20, [10])]) == rule  // under the wrong key
  expect after_saving(0, [(10, [])]) == rule
  expect after_saving(2, [(10, [10])]) == rule  // One was lost.
}

test "a sample that's before its version's span has to be in its seam" {
  time = each(0..=7) * 10
  broken = after_version_1(state => {
    put_version(edit state, "second", aligned, 2, 1)
    seam = Span { first: 10, last: 45 }
    version = Version {
      dump: "second",
      span: Span { first: 60, last: 60 },
      sample_count: 1,
      created_at: Moment.epoch(),
      seam,
    }

    state.versions.put((series, 2), Private("lab", version))
    put_block(edit state, 2, time, [time])
  })

  if time is 10..=40 | 60 {
    expect broken is none
  } else {
    expect broken == "a version's samples are in order, on its hub's grid and in its span or seam"
  }
}

test "a version that an earlier release stored has a seam across all of its holes" {
  (span, created_at) = (Span { first: 60, last: 70 }, Moment.from_ms(5))
  (holes, seam): (Holes, Span?) = each(
    ([], none),
    ([Span { first: 10, last: 20 }], Span { first: 10, last: 20 }),
    ([Span { first: 10, last: 20 }, Span { first: 40, last: 45 }], Span { first: 10, last: 45 }),
  )

  saved = VersionV1 { dump: "first", span, sample_count: 3, created_at, holes, last_value: 2.0 }
  expect Version.upgrade(saved)
    == Version { dump: "first", span, sample_count: 3, created_at, seam, last_value: 2.0 }
}

test "a version's dump is kept as it is" {
  rule = "a dump that has been aligned or has failed never changes"
  expect after_version_1(state => state.dumps.remove(("lab", "first"))) == rule
  expect after_version_1(state => put_dump(edit state, "first", failed)) == rule
}

test "a dump makes no version unless it's aligned, and none later on" {
  rule = "a version is saved by the change that aligns its dump"
  expect after_version_1(state => put_dump(edit state, "second", failed)) is none
  expect after_version_1(state => finish(edit state, "second", failed, 2)) == rule
  expect after_version_1(state => finish(edit state, "second", :waiting, 2)) == rule
  expect after_version_1(state => finish(edit state, "first", aligned, 2)) == rule
}

test "an aligned dump has made each version that it lists" {
  (sensor, version) = each(("a", 2), ("a", 1), ("a", 3), ("b", 2))
  broken = after_version_1(state => {
    listed = [NewVersion { sensor, version, samples: 1 }]
    finish(edit state, "second", :aligned(Aligned { clock, versions: listed }), 2)
  })

  if (sensor, version) == ("a", 2) {
    expect broken is none
  } else {
    expect broken == "an aligned dump has made each version that it lists"
  }
}

fn put_bytes(edit state: State, id: Str, at: Int, part: Str) {
  state.inbox.put(("lab", id, at), Private("lab", copy part.bytes))
}

// Adds a dump that should have four bytes, and has these.
fn receive(edit state: State, id: Str, parts: [Str], status: Status = :waiting) {
  put_dump(edit state, id, status)
  for at, part in parts { put_bytes(edit state, id, at, part) }
}

// Returns the first rule that this edit breaks, while the dumps "2" and "4" are waiting.
fn with_backlog(make_edit: fn(edit State)) -> Text? {
  var state = with_lab()
  put_dump(edit state, "1", failed)
  for id in ["2", "4"] { receive(edit state, id, ["ab", "cd"]) }
  rule_broken(state, "", make_edit)
}

test "a new dump is waiting, with all of its bytes" {
  rule = "a new dump is waiting, with all of its bytes"
  expect with_backlog(state => receive(edit state, "5", ["abc", "d"])) is none
  expect with_backlog(state => receive(edit state, "5", ["abc"])) == rule
  expect with_backlog(state => receive(edit state, "5", ["abc", "de"])) == rule
  expect with_backlog(state => receive(edit state, "5", ["abcd"], aligned)) == rule
}

test "a dump is never removed, and keeps its hub and settings" {
  rule = "a dump is never removed, and keeps its hub and settings"
  expect with_backlog(state => state.dumps.remove(("lab", "4"))) == rule
  changed = each(
    Dump { ..dump_with(:waiting), hub: "other" },
    Dump { ..dump_with(:waiting), settings: Hub { ..hub, tolerance: 3 } },
    Dump { ..dump_with(:waiting), size: 2 },
  )

  expect with_backlog(state => state.dumps.put(("lab", "4"), Private("lab", changed))) == rule
}

test "a dump's bytes don't change while it's waiting" {
  rule = "a dump's bytes don't change while it's waiting"
  expect with_backlog(state => state.inbox.remove(("lab", "2", 1))) == rule
  expect with_backlog(state => put_bytes(edit state, "2", each(1, 2), "xy")) == rule
  expect with_backlog(state => put_bytes(edit state, each("1", "5"), 0, "xy")) == rule
  expect with_backlog(state => {
    put_dump(edit state, "2", failed)
    for at in 0..2 { state.inbox.remove(("lab", "2", at)) }
  }) is none
}

test "a lab's dumps join the end of its line, and are finished in that order" {
  rule = "a lab's dumps join the end of its line, and are finished in that order"
  status = each(aligned, failed)
  expect with_backlog(state => put_dump(edit state, "2", status)) is none
  expect with_backlog(state => put_dump(edit state, "4", status)) == rule
  expect with_backlog(state => receive(edit state, each("0", "3"), ["abcd"])) == rule
}

test "another lab's waiting dumps don't come into it" {
  var state = with_lab()
  for other in ["a", "z"] {
    state.dumps.put((other, "1"), Private(other, dump_with(:waiting)))
  }

  expect is_allowed(state, "", after => receive(edit after, "2", ["abcd"]))
  receive(edit state, "2", ["abcd"])
  expect is_allowed(state, "", after => put_dump(edit after, "2", failed))
}
