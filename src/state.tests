// These tests break each rule in `State.rules` on purpose. The routes never do, so nothing else
// would notice if a rule were weakened or removed.

// Returns whether the rules let `user_id` make this edit to `before`.
fn is_allowed(before: State, user_id: Str, make_edit: fn(edit State)) -> Bool {
  var after = copy before, tx = saved_state.fake_tx(user_id, Moment.epoch())
  make_edit(edit after)
  saved_state.run_rules(before, after, edit tx)
  tx.broken_rule is none
}

fn add_lab(edit state: State) {
  state.labs.insert("lab", Private("lab", Lab { name: "Optics", founder: "ann" }))
  state.set_role("lab", "ann", :manager)
}

// Ann is the lab's manager, and Bo is an analyst.
fn with_lab() -> State {
  var state = State {}
  add_lab(edit state)
  state.set_role("lab", "bo", :analyst)
  state
}

test "a lab is never changed or removed" {
  expect is_allowed(State {}, "ann", add_lab)
  expect not is_allowed(with_lab(), "ann", state => state.labs.remove("lab"))
}

test "only a manager decides who is in a lab" {
  expect is_allowed(with_lab(), "ann", state => state.set_role("lab", "cy", :manager))
  expect is_allowed(with_lab(), "bo", state => state.remove_member("lab", "bo"))
  expect not is_allowed(with_lab(), "bo", state => state.set_role("lab", "bo", :manager))
  expect not is_allowed(with_lab(), "cy", state => state.set_role("lab", "cy", :analyst))
  expect not is_allowed(with_lab(), "cy", state => state.remove_member("lab", "bo"))
}

test "a lab has a manager, and at most 1,000 members" {
  expect not is_allowed(with_lab(), "ann", state => state.set_role("lab", "ann", :analyst))
  count = each(998, 999)
  expect (count == 998) == is_allowed(with_lab(), "ann", state => {
    for i in 0..count { state.set_role("lab", "{i}", :analyst) }
  })
}

const hub = Hub { grid: Grid { period: 10 }, tolerance: 2 }

fn put_hub(edit state: State, settings: Hub) {
  state.hubs.put(("lab", "h"), Private("lab", settings))
}

test "only a manager declares a hub" {
  user = each("ann", "bo", "")
  expect (user == "ann") == is_allowed(with_lab(), user, state => put_hub(edit state, hub))
}

test "a hub is never removed, and keeps its period" {
  var state = with_lab()
  put_hub(edit state, hub)
  expect is_allowed(state, "ann", after => put_hub(edit after, Hub { ..hub, tolerance: 3 }))
  expect not is_allowed(state, "ann", after => put_hub(edit after, Hub {
    ..hub,
    grid: Grid { period: 5 },
  }))

  expect not is_allowed(state, "ann", after => after.hubs.remove(("lab", "h")))
}

const series = SeriesId { lab: "lab", hub: "h", sensor: "a" }
const failed: Status = :failed(Failure { reason: :pulse_misses })

const aligned: Status = :aligned(Aligned {
  clock: ClockReport { pulses: 2, drift_ppm: 0.0, worst_error_us: 0 },
  versions: [],
})

fn put_dump(edit state: State, id: Str, status: Status) {
  file = attachments.fake_file()
  dump = Dump { hub: "h", settings: hub, received_at: Moment.epoch(), size: 0, file, status }
  state.dumps.put(("lab", id), Private("lab", dump))
}

fn put_block(edit state: State, number: Int, time: Time) {
  state.blocks.put((series, number, time), Private<List<Sample>>("lab", [
    Sample { time, value: 1.0 },
  ]))
}

fn put_latest(edit state: State, number: Int) {
  state.latest.put(("lab", "h", "a"), Private("lab", number))
}

// Ends a dump with this status, and saves a version from it.
fn finish(edit state: State, dump: Str, status: Status, number: Int) {
  put_dump(edit state, dump, status)
  span = Span { first: 0, last: 10 }
  version = Version { dump, span, sample_count: 1, created_at: Moment.epoch() }
  state.versions.put((series, number), Private("lab", version))
  put_block(edit state, number, 0)
  put_latest(edit state, number)
}

// Returns whether the rules allow this edit, once the dump "first" has made version 1 and while the
// dump "second" is waiting.
fn may_follow_version_1(make_edit: fn(edit State)) -> Bool {
  var state = with_lab()
  finish(edit state, "first", aligned, 1)
  put_dump(edit state, "second", :waiting)
  is_allowed(state, "", make_edit)
}

test "versions are only added, one after another" {
  expect may_follow_version_1(state => finish(edit state, "second", aligned, 2))
  expect not may_follow_version_1(state => finish(edit state, "second", aligned, each(0, 1, 3)))
  expect not may_follow_version_1(state => state.versions.remove((series, 1)))
}

test "a series' latest number is its highest version" {
  expect not may_follow_version_1(state => put_latest(edit state, each(0, 2)))
  expect not may_follow_version_1(state => state.latest.remove(("lab", "h", "a")))
  expect not may_follow_version_1(state => {
    finish(edit state, "second", aligned, 2)
    put_latest(edit state, 1)
  })
}

test "a version's samples never change" {
  expect not may_follow_version_1(state => state.blocks.remove((series, 1, 0)))
  expect not may_follow_version_1(state => put_block(edit state, 1, 10))
  expect not may_follow_version_1(state => put_block(edit state, 2, 10))
}

test "a version's dump is kept as it is" {
  expect not may_follow_version_1(state => state.dumps.remove(("lab", "first")))
  expect not may_follow_version_1(state => put_dump(edit state, "first", failed))
}

test "a dump makes no version unless it's aligned, and none later on" {
  expect may_follow_version_1(state => put_dump(edit state, "second", failed))
  expect not may_follow_version_1(state => finish(edit state, "second", failed, 2))
  expect not may_follow_version_1(state => finish(edit state, "second", :waiting, 2))
  expect not may_follow_version_1(state => finish(edit state, "first", aligned, 2))
}
