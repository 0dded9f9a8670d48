// These tests break each rule in `State.rules` on purpose. The routes never do, so nothing else
// would notice if a rule were weakened.

import time { Date }
import ./addresses { Range }

fn holding(library: Str, addresses: Str) -> Holding {
  range = Range.parse(addresses) else panic("not a range")
  Holding { library, range, from: Date { year: 2027, month: 1, day: 1 }, through: none }
}

fn sample_state() -> State {
  var state = State {}
  for id in ["eth", "mit"] { state.libraries.insert(id, Library { name: "A library" }) }
  state.holdings.insert("1", holding("eth", "192.0.2.0/24"))
  state
}

// Returns whether the rules let this edit be made to the sample.
fn is_allowed(make_edit: fn(edit State)) -> Bool {
  before = sample_state()
  var after = copy before, tx = saved_state.fake_tx("root", Moment.epoch())
  make_edit(edit after)
  saved_state.run_rules(before, after, edit tx)
  tx.broken_rule is none
}

test "a library can be renamed, but not removed" {
  expect is_allowed(state => state.libraries.put("eth", Library { name: "ETH" }))
  expect not is_allowed(state => state.libraries.remove("eth"))
}

test "an address has one holder on each date" {
  expect is_allowed(state => state.holdings.put("1", holding("eth", "192.0.2.0/25")))
  expect is_allowed(state => state.holdings.put("2", holding("mit", "192.0.3.0/24")))
  expect not is_allowed(state => state.holdings.put("2", holding("mit", "192.0.2.7")))
}
