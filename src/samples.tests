// Values and steps for the tests that need no server. scenes.tests has those for the rest.
import addr
import time { Date }
import server/saved_state
import ./addresses { Address, Range }
import ./event { Action, Event }
import ./holdings { Holding }
import ./state { State }

pub fn event_at(offset: Duration, action: Action = :download, version: Str = "knots.v1") -> Event {
  address = Address { is_v6: false, high: 0, low: 1 }
  Event { id: "{offset}", session: "ada", at: Moment.epoch() + offset, action, version, address }
}

// Downloads of a different version each time, at a steady pace.
pub fn steady_downloads(count: Size, gap: Duration) -> List<Event> {
  List.filled_by(count, n => event_at(gap * n, version: "paper-{n}"))
}

pub fn day(text: Str) -> Date { Date.parse(text) else panic("not a date") }
pub fn address_of(text: Str) -> Address { Address(addr.parse(text) else panic("not an address")) }
pub fn range_of(text: Str) -> Range { Range.parse(text) else panic("not a range") }

pub fn holding(library: Str, range: Range, from: Str, through: Str? = none) -> Holding {
  Holding { library, range, from: day(from), through: through.map(text => day(text)) }
}

// Returns whether `State.rules` lets this edit be made.
pub fn is_allowed(before: State, make_edit: fn(edit State)) -> Bool {
  var after = copy before, tx = saved_state.fake_tx("root", Moment.epoch())
  make_edit(edit after)
  saved_state.run_rules(before, after, edit tx)
  tx.broken_rule is none
}
