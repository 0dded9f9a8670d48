// These tests break each rule in `State.rules` on purpose. The routes never do, so nothing else
// would notice if a rule were weakened.
import ./samples { holding, is_allowed, range_of }

fn sample_state() -> State {
  var state = State {}
  for id in ["eth", "mit"] { state.libraries.insert(id, Library { name: "A library" }) }
  state.holdings.insert("1", holding("eth", range_of("192.0.2.0/24"), "2027-01-01"))
  state
}

test "a library can be renamed, but not removed" {
  before = sample_state()
  expect is_allowed(before, state => state.libraries.put("eth", Library { name: "ETH" }))
  expect not is_allowed(before, state => state.libraries.remove("eth"))
}

test "an address has one holder on each date" {
  for (id, library, addresses, is_free) in [
    ("1", "eth", "192.0.2.0/25", true),
    ("2", "mit", "192.0.3.0/24", true),
    ("2", "mit", "192.0.2.7", false),
  ] {
    held = holding(library, range_of(addresses), "2027-01-01")
    expect is_allowed(sample_state(), state => state.holdings.put(id, held)) == is_free
  }
}
