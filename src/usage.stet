// Works out usage from the saved events. No count is stored, so a report always follows the present
// catalog and ranges, and doesn't depend on the order in which anything arrived.
//
// A whole session is judged before any event is left out of a report. Its events in another month,
// or from another address, can make one of the report's a repeat or a crawler's.
import time { YearMonth }
import server/http
import ./access { Editor, Librarian }
import ./holdings
import ./state { State }
import ./tally { Tally }

// The limits for a route that judges sessions, which may read years of events. A library's report
// also holds the ID of each of its sessions in the month.
pub const long_read = http.Options { time_limit: 10m, slow: :finish, memory: 1 << 30 }

pub fn of_library(state: State, librarian: Librarian, month: YearMonth) -> Tally {
  held = state.holdings.all_with_key(it => it.library, librarian.library).values()
  catalog = state.catalog()
  var tally = Tally()
  for session in state.events.sessions_from(held.map(holding => holding.range), month) {
    for judged in state.events.judge_session(session, catalog) {
      event = judged.event
      if event.month() == month and holdings.holder(held, event.address, event.date()) is not none {
        tally.add(event, judged.verdict)
      }
    }
  }

  tally
}

// This includes use from addresses that no library held.
pub fn of_journal(state: State, _: Editor, from: YearMonth, through: YearMonth) -> Tally {
  catalog = state.catalog()
  var tally = Tally()
  for judged in state.events.judge_all(catalog) {
    if from <= judged.event.month() <= through { tally.add(judged.event, judged.verdict) }
  }

  tally
}
