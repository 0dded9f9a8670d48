// These tests break each rule in `State.rules` on purpose. The routes never do, so nothing else
// would notice if a rule were weakened.

fn sample_state() -> State {
  var state = State {}
  for id in ["eth", "mit"] { state.libraries.insert(id, Library { name: "A library" }) }
  state
}

// Returns whether the rules let this edit be made to the sample.
fn is_allowed(make_edit: fn(edit State)) -> Bool {
  before = sample_state()
  var after = copy before, tx = saved_state.fake_tx("root", Moment.epoch())
  make_edit(edit after)
  saved_state.run_rules(before, after, edit tx)
  tx.broken_rule is none
}

test "a library can be renamed, but not removed" {
  expect is_allowed(state => state.libraries.put("eth", Library { name: "ETH" }))
  expect not is_allowed(state => state.libraries.remove("eth"))
}
