// Every event that the website has posted. The log only grows, so it's kept on disk.
part reading

import time { Date }
import server/store
import ./addresses { Address }
import ./event { Event }
import ./holdings { Holding, holds }
import ./judging { Judge, is_judged_right, judges, with_session_id }
import ./periods { Period, is_in_period }
import ./session_ids { Room, SessionIds, memory_for }
import ./sessions { in_log_order }
import ./verdicts { Catalog, Judged }

// An event's session ID, time and id. So a session's events are together, and in the same order
// whichever of them arrived first.
type Key = (Text, Moment, Text)

data EventIndexes { id: store.Index<Text>, origin: store.Index<(Date, Address)> }

EventIndexes is store.Indexes<Key, Event> {
  fn add_keys(edit self, _key: Key, event: Event) {
    @id.add_unique(event.id)
    @origin.add((event.date(), event.address))
  }
}

// The table is private, so no other module can edit or remove an event.
pub type EventLog { rows: store.Table<Key, Event, store.OnDisk, EventIndexes> = store.Table() }
pub EventLog is store.Tables

pub fn EventLog.new() -> EventLog { EventLog {} }

// Whether a change has left every event that was already recorded as it was.
pub fn EventLog.only_adds_to(self, before: EventLog) -> Bool {
  @rows.all_old_rows(before.rows, _ => false)
}

pub spec fn EventLog.has(self, event: Event) -> Bool {
  any key: Key { @rows.row(key) == some(event) }
}

// Sessions are read in the order of the keys, so the proofs about reports start from this.
pub spec fn EventLog.is_valid(self) -> Bool {
  every key: Key {
    if @rows.row(key) is some(event) { key == (event.session, event.at, event.id) }
  }
}

pub fn EventLog.find(self, id: Str) -> Event? {
  (_, event) = try @rows.find(it => it.id, id)
  event
}

// What `session_ids_from` is meant to find. A proof can't see into an index on disk.
pub spec fn EventLog.has_no_other_session_ids(
  self,
  ids: Set<Text>,
  held: [Holding],
  period: Period,
) -> Bool {
  every event: Event {
    if @has(event)
        and is_in_period(event, period)
        and any holding in held { holds(holding, event.address, event.date()) } {
      ids.has(event.session)
    }
  }
}

// Returns the session IDs that have an event in this period from an address in `held`, on a date
// when it was held, or none if they don't fit in `room`.
pub fn EventLog.session_ids_from(self, held: [Holding], period: Period, room: Room) -> Set<Text>? {
  // A report holds these all at once, so they have to leave most of its memory free.
  claim if result is some(ids) { memory_for(ids.keys()) <= 128 << 20 }

  var found = SessionIds()
  for date in period.from.first_day().through(period.through.last_day()) {
    for holding in held {
      if not holding.is_in_force(date) { continue }
      for row in @rows
          .all_by(it => it.origin)
          .from((date, holding.range.first))
          .through((date, holding.range.last)) {
        found.add(row.key().0)
        if found.bytes > room { return none }
      }
    }
  }

  found.into_disk_order()
}

// Every event, in the order of their keys.
pub spec fn EventLog.all(self) -> [Event] { @rows.entries().map(entry => entry.1) }

pub proof fn valid_log_is_in_order(log: EventLog) {
  claim if log.is_valid() { in_log_order(log.all()) }
  claim every event: Event { log.has(event) == log.all().has(event) }
}

// Gives each event that has this session ID, with its verdict.
pub fn EventLog.judge_sessions(self, session_id: Str, catalog: Catalog) -> Reading {
  claim result.given() == 0 and identical(result.catalog, catalog)
  claim if @is_valid() { result.log() == with_session_id(@all(), session_id) }

  spec entries = @rows.entries().filter(entry => entry.0.0 == session_id)
  rows = @rows.all().under(session_id)
  prove every key: Key {
    rows.rows_left().get(key) == if key.0 == session_id { @rows.row(key) } else { none }
  }

  Reading(rows, proof_only(entries), catalog)
}

// The same for every event. This reads the files straight through, which is several times faster
// than looking up each session ID.
pub fn EventLog.judge_all(self, catalog: Catalog) -> Reading {
  claim result.given() == 0 and identical(result.catalog, catalog)
  claim result.log() == @all()

  Reading(@rows.all(), proof_only(@rows.entries()), catalog)
}

pub type Outcome = recorded | already_recorded | id_taken

pub fn EventLog.record(edit self, event: Event) -> Outcome {
  // An event that isn't refused is in the log, and nothing else has changed.
  claim if result is not :id_taken { @has(event) }
  claim every other: Event {
    @has(other) == ((old self).has(other) or (result is :recorded and other == event))
  }

  // It's refused only if its id finds a different event.
  claim (result is :id_taken)
    == any EventLog.find(_, id) returned found {
      id == event.id and found is some(known) and known != event
    }

  if @find(event.id) is some(known) {
    return if known == event { :already_recorded } else { :id_taken }
  }

  @rows.insert((event.session, event.at, event.id), event)
  :recorded
}
