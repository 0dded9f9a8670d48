// Every event that the website has posted. The log only grows, so it's kept on disk.
import time { YearMonth }
import server/store
import ./addresses { Address, Range }
import ./event { Event }

// An event's session, time and id. So a session's events are together, and in the same order
// whichever of them arrived first.
type Key = (Text, Moment, Text)

data EventIndexes { id: store.Index<Text>, origin: store.Index<(YearMonth, Address)> }

EventIndexes is store.Indexes<Key, Event> {
  fn add_keys(edit self, _key: Key, event: Event) {
    @id.add_unique(event.id)
    @origin.add((event.month(), event.address))
  }
}

// The table is private, so no other module can edit or remove an event.
pub type EventLog { rows: store.Table<Key, Event, store.OnDisk, EventIndexes> = store.Table() }
pub EventLog is store.Tables

pub fn EventLog.new() -> EventLog { EventLog {} }

pub fn EventLog.find(self, id: Str) -> Event? {
  (_, event) = try @rows.find(it => it.id, id)
  event
}

// Returns all of a session's events, in time order.
pub fn EventLog.session(self, session: Str) -> List<Event> { @rows.all().under(session).values() }

// Returns the sessions that have an event from one of these ranges in this month.
pub fn EventLog.sessions_from(self, ranges: [Range], month: YearMonth) -> Set<Text> {
  var sessions = Set<Text>()
  for range in ranges {
    for row in @rows
        .all_by(it => it.origin)
        .from((month, range.first))
        .through((month, range.last)) {
      sessions.add(row.key().0)
    }
  }

  sessions
}

// Returns the sessions that have an event in one of these months.
pub fn EventLog.sessions_during(self, from: YearMonth, through: YearMonth) -> Set<Text> {
  var sessions = Set<Text>()
  for row in @rows.all_by(it => it.origin).from(from).through(through) { sessions.add(row.key().0) }
  sessions
}

pub type Outcome = recorded | already_recorded | id_taken

pub fn EventLog.record(edit self, event: Event) -> Outcome {
  if @find(event.id) is some(known) {
    return if known == event { :already_recorded } else { :id_taken }
  }

  @rows.insert((event.session, event.at, event.id), event)
  :recorded
}
