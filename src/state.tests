// These tests break each rule in `State.rules` on purpose. The routes never do, so nothing else
// would notice if a rule were weakened or removed.

// Returns whether the rules let `user_id` make this edit to `before`.
fn is_allowed(before: State, user_id: Str, make_edit: fn(edit State)) -> Bool {
  var after = copy before, tx = saved_state.fake_tx(user_id, Moment.epoch())
  make_edit(edit after)
  saved_state.run_rules(before, after, edit tx)
  tx.broken_rule is none
}

fn add_lab(edit state: State) {
  state.labs.insert("lab", Private("lab", Lab { name: "Optics", founder: "ann" }))
}

fn with_lab() -> State {
  var state = State {}
  add_lab(edit state)
  state
}

test "a lab is never changed or removed" {
  expect is_allowed(State {}, "ann", add_lab)
  expect not is_allowed(with_lab(), "ann", state => state.labs.remove("lab"))
}
