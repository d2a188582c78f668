// These tests break each rule in `State.rules` on purpose. The routes never do, so nothing else
// would notice if a rule were weakened or removed.

// Returns whether the rules let `user_id` make this edit to `before`.
fn is_allowed(before: State, user_id: Str, make_edit: fn(edit State)) -> Bool {
  var after = copy before, tx = saved_state.fake_tx(user_id, Moment.epoch())
  make_edit(edit after)
  saved_state.run_rules(before, after, edit tx)
  tx.broken_rule is none
}

fn add_lab(edit state: State) {
  state.labs.insert("lab", Private("lab", Lab { name: "Optics", founder: "ann" }))
  state.set_role("lab", "ann", :manager)
}

// Ann is the lab's manager, and Bo is an analyst.
fn with_lab() -> State {
  var state = State {}
  add_lab(edit state)
  state.set_role("lab", "bo", :analyst)
  state
}

test "a lab is never changed or removed" {
  expect is_allowed(State {}, "ann", add_lab)
  expect not is_allowed(with_lab(), "ann", state => state.labs.remove("lab"))
}

test "only a manager decides who is in a lab" {
  expect is_allowed(with_lab(), "ann", state => state.set_role("lab", "cy", :manager))
  expect is_allowed(with_lab(), "bo", state => state.remove_member("lab", "bo"))
  expect not is_allowed(with_lab(), "bo", state => state.set_role("lab", "bo", :manager))
  expect not is_allowed(with_lab(), "cy", state => state.set_role("lab", "cy", :analyst))
  expect not is_allowed(with_lab(), "cy", state => state.remove_member("lab", "bo"))
}

test "a lab has a manager, and at most 1,000 members" {
  expect not is_allowed(with_lab(), "ann", state => state.set_role("lab", "ann", :analyst))
  count = each(998, 999)
  expect (count == 998) == is_allowed(with_lab(), "ann", state => {
    for i in 0..count { state.set_role("lab", "{i}", :analyst) }
  })
}

const hub = Hub { grid: Grid { period: 10 }, tolerance: 2 }

test "only a manager declares a hub" {
  user = each("ann", "bo", "")
  expect (user == "ann")
    == is_allowed(with_lab(), user, state => state.hubs.put(("lab", "h"), Private("lab", hub)))
}
