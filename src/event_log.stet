// Every event that the website has posted. The log only grows, so it's kept on disk.
import time { YearMonth }
import server/store
import ./addresses { Address, Range }
import ./event { Event }
import ./judging { Judge }
import ./verdicts { Catalog, Judged }

// An event's session, time and id. So a session's events are together, and in the same order
// whichever of them arrived first.
type Key = (Text, Moment, Text)

data EventIndexes { id: store.Index<Text>, origin: store.Index<(YearMonth, Address)> }

EventIndexes is store.Indexes<Key, Event> {
  fn add_keys(edit self, _key: Key, event: Event) {
    @id.add_unique(event.id)
    @origin.add((event.month(), event.address))
  }
}

// The table is private, so no other module can edit or remove an event.
pub type EventLog { rows: store.Table<Key, Event, store.OnDisk, EventIndexes> = store.Table() }
pub EventLog is store.Tables

pub fn EventLog.new() -> EventLog { EventLog {} }

// Whether a change has left every event that was already recorded as it was.
pub fn EventLog.only_adds_to(self, before: EventLog) -> Bool {
  @rows.all_old_rows(before.rows, _ => false)
}

pub spec fn EventLog.has(self, event: Event) -> Bool {
  any key: Key { @rows.row(key) == some(event) }
}

// Sessions are read in the order of the keys, so the proofs about reports start from this.
pub spec fn EventLog.is_valid(self) -> Bool {
  every key: Key {
    if @rows.row(key) is some(event) { key == (event.session, event.at, event.id) }
  }
}

pub fn EventLog.find(self, id: Str) -> Event? {
  (_, event) = try @rows.find(it => it.id, id)
  event
}

// Returns the sessions that have an event from one of these ranges in this month.
pub fn EventLog.sessions_from(self, ranges: [Range], month: YearMonth) -> Set<Text> {
  var sessions = Set<Text>()
  for range in ranges {
    for row in @rows
        .all_by(it => it.origin)
        .from((month, range.first))
        .through((month, range.last)) {
      sessions.add(row.key().0)
    }
  }

  sessions
}

// Passes each of one session's events to `visit`, with its verdict.
pub fn EventLog.judge_session(self, session: Str, catalog: Catalog, visit: fn(Judged)) {
  judge_rows(@rows.all().under(session), catalog, visit)
}

// The same for every event. This reads the files straight through, which is several times faster
// than looking up each session.
pub fn EventLog.judge_all(self, catalog: Catalog, visit: fn(Judged)) {
  judge_rows(@rows.all(), catalog, visit)
}

fn judge_rows(
  take rows: store.Iter<Key, Event, store.OnDisk>,
  catalog: Catalog,
  visit: fn(Judged),
) {
  var judge = Judge()
  for row in take rows {
    for judged in judge.add(row.value(), catalog) { visit(judged) }
  }

  for judged in judge.finish(catalog) { visit(judged) }
}

pub type Outcome = recorded | already_recorded | id_taken

pub fn EventLog.record(edit self, event: Event) -> Outcome {
  // An event that isn't refused is in the log, and nothing else has changed.
  claim if result is not :id_taken { @has(event) }
  claim every other: Event {
    @has(other) == ((old self).has(other) or (result is :recorded and other == event))
  }

  if @find(event.id) is some(known) {
    return if known == event { :already_recorded } else { :id_taken }
  }

  @rows.insert((event.session, event.at, event.id), event)
  :recorded
}
