// Works out usage from the saved events. No count is stored, so a report always follows the present
// catalog and ranges, and doesn't depend on the order in which anything arrived.
import time { YearMonth }
import server/http
import ./access { Editor, Librarian }
import ./event { Event }
import ./holdings
import ./state { State }
import ./tally { Tally }
import ./verdicts { Catalog }

// The limits for a route that judges sessions. It may read years of events, and holds one session
// in memory, which for a crawler can be millions of them.
pub const long_read = http.Options { time_limit: 10m, slow: :finish, memory: 1 << 30 }

// The whole session is judged before any event is left out. Its events in another month, or from
// another address, can make one of these a repeat or a crawler's.
fn add_session(
  edit tally: Tally,
  events: [Event],
  catalog: Catalog,
  is_wanted: pure fn(Event) -> Bool,
) {
  claim tally.events == old tally.events + events.count(event => is_wanted(event))

  judged = verdicts.judge(events, catalog)
  for index, event in events {
    if is_wanted(event) { tally.add(event, judged[index]) }
  }
}

pub fn of_library(state: State, librarian: Librarian, month: YearMonth) -> Tally {
  held = state.holdings.all_with_key(it => it.library, librarian.library).values()
  sessions = state.events.sessions_from(held.map(holding => holding.range), month)
  catalog = state.catalog()
  var tally = Tally()
  for session in sessions {
    add_session(edit tally, state.events.session(session), catalog, event => {
      event.month() == month and holdings.holder(held, event.address, event.date()) is not none
    })
  }

  tally
}

// This includes use from addresses that no library held.
pub fn of_journal(state: State, _: Editor, from: YearMonth, through: YearMonth) -> Tally {
  catalog = state.catalog()
  var tally = Tally()
  state.events.for_each_session(events => {
    add_session(edit tally, events, catalog, event => from <= event.month() <= through)
  })

  tally
}
