// Works out usage from the saved events. No count is stored, so a report always follows the present
// catalog and ranges, and doesn't depend on the order in which anything arrived.
//
// A whole session is judged before any event is left out of a report. Its events in another month,
// or from another address, can make one of the report's a repeat or a crawler's.
import time { YearMonth }
import ./access { Editor, Librarian }
import ./event { Event }
import ./event_log { EventLog }
import ./holdings { Holding, holds }
import ./judging { is_judged_right, with_session_id }
import ./long_reads { LongRead }
import ./periods { Period, is_in_period }
import ./state { State }
import ./tally { Tally }
import ./verdicts { Catalog }

// Whether each event in the tally has the verdict that its whole session in the log gives it.
spec fn has_right_verdicts(tally: Tally, log: EventLog, catalog: Catalog) -> Bool {
  every judged in tally.added { is_judged_right(judged, log.all(), catalog) }
}

// Whether an event is in this month, and from an address that this library held on its date.
pub spec fn is_credited(event: Event, state: State, library: Text, month: YearMonth) -> Bool {
  time.date(event.at).year_month() == month and any id: Text {
    state.holdings.row(id) is some(holding)
      and holding.library == library
      and holds(holding, event.address, time.date(event.at))
  }
}

// No event is in two libraries' reports, or in two months'.
pub proof fn use_is_credited_once(
  event: Event,
  state: State,
  a: (Text, YearMonth),
  b: (Text, YearMonth),
) {
  require state.has_no_overlaps()
  claim if is_credited(event, state, a.0, a.1) and is_credited(event, state, b.0, b.1) { a == b }
}

// Whether an event belongs in this library's report of one of the period's months.
spec fn is_credited_in(event: Event, state: State, library: Text, period: Period) -> Bool {
  is_in_period(event, period)
    and is_credited(event, state, library, time.date(event.at).year_month())
}

// A session ID's events are read once, however many of the period's months they're in.
pub fn of_library(
  state: State,
  librarian: Librarian,
  period: Period,
  long_read: LongRead,
) -> Tally {
  // It has no event twice, and none that isn't the library's own.
  claim if state.events.is_valid() {
    every event: Event {
      result.events_added().count_of(event)
        <= if state.events.has(event) and is_credited_in(event, state, librarian.library, period) {
          1
        } else {
          0
        }
    }
  }

  // It has all of those, unless the disk's index misses an ID, which only tests can rule out.
  claim if state.events.is_valid() {
    any EventLog.session_ids_from(_, searched, asked, _) returned found {
      if found is none
          or (found is some(ids) and state.events.has_no_other_session_ids(ids, searched, asked)) {
        every event: Event {
          if state.events.has(event) and is_credited_in(event, state, librarian.library, period) {
            result.events_added().count_of(event) == 1
          }
        }
      }
    }
  }

  claim if state.events.is_valid() {
    any catalog: Catalog {
      state.has_catalog(catalog) and has_right_verdicts(result, state.events, catalog)
    }
  }

  held = state.holdings.all_with_key(it => it.library, librarian.library).values()
  prove every event: Event {
    is_held(event, held, period) == is_credited_in(event, state, librarian.library, period)
  }

  catalog = state.catalog()

  // A robot may have used more IDs than can be held. Reading every event needs no list of them.
  ids = state.events.session_ids_from(held, period, long_read.room)
    else return of_whole_log(state.events, catalog, event => belongs(event, held, period))
  var tally = Tally()
  for session_id in ids {
    invariant if state.events.is_valid() { has_right_verdicts(tally, state.events, catalog) }
    invariant if state.events.is_valid() {
      every event: Event {
        is_done = ids.has(event.session) and not _rest.has(event.session)
        tally.events_added().count_of(event)
          == if is_done and state.events.has(event) and is_held(event, held, period) {
            1
          } else {
            0
          }
      }
    }

    add_sessions(edit tally, state.events, catalog, session_id, held, period)
  }

  tally
}

spec fn is_held(event: Event, held: [Holding], period: Period) -> Bool {
  is_in_period(event, period)
    and any holding in held { holds(holding, event.address, event.date()) }
}

fn belongs(event: Event, held: [Holding], period: Period) -> Bool {
  claim result == is_held(event, held, period)

  period.has(event) and holdings.holder(held, event.address, event.date()) is not none
}

// Adds a session ID's events that are in this period, and that came from an address in `held`.
fn add_sessions(
  edit tally: Tally,
  log: EventLog,
  catalog: Catalog,
  session_id: Str,
  held: [Holding],
  period: Period,
) {
  claim if log.is_valid() {
    every event: Event {
      is_new = event.session == session_id and log.has(event) and is_held(event, held, period)
      tally.events_added().count_of(event)
        == (old tally).events_added().count_of(event) + if is_new { 1 } else { 0 }
    }
  }

  claim if log.is_valid() and has_right_verdicts(old tally, log, catalog) {
    has_right_verdicts(tally, log, catalog)
  }

  spec events = with_session_id(log.all(), session_id)
  proof event_log.valid_log_is_in_order(log)
  proof judging.no_event_is_repeated(log.all())
  proof judging.an_id_is_a_log(log.all(), session_id, catalog)
  for judged in log.judge_sessions(session_id, catalog) {
    invariant if log.is_valid() { _rest.log() == events }
    invariant if log.is_valid() {
      tally.events_added()
        == (old tally).events_added()
          + events[.._rest.given()].filter(event => is_held(event, held, period))
    }

    if belongs(judged.event, held, period) { tally.add(judged.event, judged.verdict) }
  }

  prove if log.is_valid() {
    every event: Event {
      log.all().count_of(event) == if log.has(event) { 1 } else { 0 }
    }
  }
}

// This includes use from addresses that no library held.
pub fn of_journal(state: State, _: Editor, period: Period, _: LongRead) -> Tally {
  // It has each of the period's events once, and no others.
  claim if state.events.is_valid() {
    result.events_added() == state.events.all().filter(event => is_in_period(event, period))
  }

  claim if state.events.is_valid() {
    any catalog: Catalog {
      state.has_catalog(catalog) and has_right_verdicts(result, state.events, catalog)
    }
  }

  of_whole_log(state.events, state.catalog(), event => period.has(event))
}

// Judges every event in the log, and tallies those that are wanted.
fn of_whole_log(log: EventLog, catalog: Catalog, is_wanted: pure fn(Event) -> Bool) -> Tally {
  claim result.events_added() == log.all().filter(is_wanted)
  claim if log.is_valid() {
    every event: Event {
      result.events_added().count_of(event)
        == if log.has(event) and is_wanted(event) { 1 } else { 0 }
    }
  }

  claim has_right_verdicts(result, log, catalog)

  proof event_log.valid_log_is_in_order(log)
  proof judging.no_event_is_repeated(log.all())
  var tally = Tally()
  for judged in log.judge_all(catalog) {
    invariant tally.events_added() == _rest.log()[.._rest.given()].filter(is_wanted)
    invariant has_right_verdicts(tally, log, catalog)

    if is_wanted(judged.event) { tally.add(judged.event, judged.verdict) }
  }

  tally
}
