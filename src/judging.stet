// Judges events as they're read from the log, without holding all of a crawler's session in memory.
// One crawler can make millions of requests, and that mustn't stop the reports.
import ./behavior { crawls }
import ./event { Event }
import ./sessions { in_log_order, is_between_sessions, is_session }
import ./verdicts { Catalog, Judged, Verdict, is_right }

pub proof fn no_event_is_repeated(log: [Event]) {
  claim if in_log_order(log) {
    every event: Event { log.count_of(event) <= 1 }
  }
}

pub spec fn with_session_id(log: [Event], session_id: Text) -> [Event] {
  log.filter(event => event.session == session_id)
}

// Whether an event has its own verdict, given the whole of its session in the log.
pub spec fn is_judged_right(judged: Judged, log: [Event], catalog: Catalog) -> Bool {
  any start in 0..log.size, end in start + 1..=log.size, at in start..end {
    is_session(log, start, end)
      and log[at] == judged.event
      and is_right(judged.verdict, log[start..end], at - start, catalog)
  }
}

// Nothing outside an event's own session affects its verdict. Two logs that share the session agree
// on it, whatever else they have under the same ID or any other.
pub proof fn only_its_session_matters(
  event: Event,
  catalog: Catalog,
  log: [Event],
  bounds: (Int, Int),
  verdict: Verdict,
  other_log: [Event],
  other_bounds: (Int, Int),
  other_verdict: Verdict,
) {
  require in_log_order(log), is_session(log, bounds.0, bounds.1)
  require in_log_order(other_log), is_session(other_log, other_bounds.0, other_bounds.1)
  require log[bounds.0..bounds.1] == other_log[other_bounds.0..other_bounds.1]
  require log[bounds.0..bounds.1].has(event)
  require is_judged_right(Judged { event, verdict }, log, catalog)
  require is_judged_right(Judged { event, verdict: other_verdict }, other_log, catalog)
  claim verdict == other_verdict
}

// A verdict on some whole sessions stands, whatever else the log has.
proof fn other_sessions_are_ignored(
  judged: Judged,
  log: [Event],
  from: Int,
  to: Int,
  catalog: Catalog,
) {
  require 0 <= from <= to <= log.size
  require is_between_sessions(log, from), is_between_sessions(log, to)
  claim if is_judged_right(judged, log[from..to], catalog) { is_judged_right(judged, log, catalog) }

  some_of = log[from..to]
  prove every start in 0..some_of.size, end in start + 1..=some_of.size, at in start..end {
    if is_session(some_of, start, end)
        and some_of[at] == judged.event
        and is_right(judged.verdict, some_of[start..end], at - start, catalog) {
      is_judged_right(judged, log, catalog)
    }
  } by {
    prove is_session(log, from + start, from + end)
  }
}

// This is why one session ID's events can be read and judged without the others.
pub proof fn an_id_is_a_log(log: [Event], session_id: Text, catalog: Catalog) {
  claim if in_log_order(log) { in_log_order(with_session_id(log, session_id)) }
  claim if in_log_order(log) {
    every judged: Judged {
      if is_judged_right(judged, with_session_id(log, session_id), catalog) {
        is_judged_right(judged, log, catalog)
      }
    }
  }

  // In the log's order, an ID's events are all together.
  if in_log_order(log) {
    from = log.find_where(event => event.session >= session_id) else log.size
    to = log.find_where(event => event.session > session_id) else log.size
    prove with_session_id(log[..from], session_id).size == 0
    prove with_session_id(log[to..], session_id).size == 0
    prove with_session_id(log[from..to], session_id) == log[from..to]
    prove every judged: Judged {
      if is_judged_right(judged, log[from..to], catalog) { is_judged_right(judged, log, catalog) }
    } by {
      other_sessions_are_ignored(judged, log, from, to, catalog)
    }
  }
}

// Whether `all` is the log's events from `start` to `end`, each with its own verdict.
pub spec fn judges(all: [Judged], log: [Event], start: Int, end: Int, catalog: Catalog) -> Bool {
  0 <= start and end <= log.size and all.size == end - start and every i in 0..all.size {
    all[i].event == log[start + i] and is_judged_right(all[i], log, catalog)
  }
}

// Whether the event at this position is in a crawler's session.
spec fn is_crawlers(log: [Event], at: Int) -> Bool {
  any start in 0..=at, end in at + 1..=log.size {
    is_session(log, start, end) and crawls(log[start..end])
  }
}

// `waiting` is the start of a session whose verdicts may depend on events still to come. `crawler`
// is the last event, if its session was found out before its end. For proofs, `log` is all the
// events that it's to be given, and `done` is those that it has judged.
pub type Judge {
  pub readonly waiting: List<Event> = [],
  crawler: Event? = none,
  pub readonly log: ProofOnly<List<Event>>,
  pub readonly done: ProofOnly<List<Event>> = proof_only([]),
}
  claim @done.size + @waiting.size <= @log.size
  claim every i in 0..@waiting.size { @waiting[i] == @log[@done.size + i] }
  claim every at in @done.size + 1..@done.size + @waiting.size { not is_between_sessions(@log, at) }

  // Only a crawler's session is ever judged in parts.
  claim if @crawler is some(last) {
    @waiting.is_empty()
      and @done.size > 0
      and last == @log[@done.size - 1]
      and is_crawlers(@log, @done.size - 1)
  } else {
    is_between_sessions(@log, @done.size)
  }

pub fn Judge.new(log: ProofOnly<List<Event>>) -> Judge { Judge { log } }

pub spec fn Judge.taken(self) -> Int { @done.size + @waiting.size }

// A session is tested for crawling each time that this many more of its events are waiting.
const test_every = 1_000

fn has_just_crawled(events: [Event]) -> Bool {
  claim if result { crawls(events) }

  // It's called again and again as a session grows, so its work mustn't grow too.
  claim before behavior.is_in_time_order(tested) { tested.size <= 2_000 }
  claim before behavior.is_crawler(tested) { tested.size <= 2_000 }

  // Each test overlaps the one before by more events than it takes to be too fast.
  latest = events[max(events.size - 2 * test_every, 0)..]
  behavior.is_in_time_order(latest) and behavior.is_crawler(latest)
}

// Takes the log's next event, and returns those that can now be judged.
pub fn Judge.add(edit self, event: Event, catalog: Catalog) -> List<Judged> {
  proved require @taken() < @log.size and event == @log[@taken()]
  claim result.size + @waiting.size == (old @waiting).size + 1
  claim identical(@log, old @log) and @done.size == (old @done).size + result.size
  claim judges(result, @log, (old @done).size, @done.size, catalog)

  // However long a session is, no more than this much of it is kept.
  claim @waiting.size <= 5_000

  var judged = List<Judged>()
  if @waiting.last() is some(previous) and not sessions.continues(previous, event) {
    judged = @finish(catalog)
  }

  if @crawler is some(previous) and sessions.continues(previous, event) {
    @crawler = event
    @done = proof_only(@done + [event])
    judged.push(Judged { event, verdict: :excluded(:crawler) })
    return judged
  }

  @crawler = none
  @waiting.push(event)
  is_too_long = @waiting.size > behavior.max_events_in_a_session
  if is_too_long or (@waiting.size % test_every == 0 and has_just_crawled(@waiting)) {
    judged.append(@exclude_crawler(proof_only(catalog)))
  }

  judged
}

// Excludes the events that are waiting, and the rest of their session as it comes.
fn Judge.exclude_crawler(edit self, catalog: ProofOnly<Catalog>) -> List<Judged> {
  proved require crawls(@waiting)
  claim @waiting.is_empty() and result.size == (old @waiting).size
  claim identical(@log, old @log) and @done.size == (old @done).size + result.size
  claim judges(result, @log, (old @done).size, @done.size, catalog)

  // The waiting events are the start of their session, so the whole of it is a crawler's.
  spec end = sessions.end_of_session(@log, @taken() - 1)
  prove is_session(@log, @done.size, end) and crawls(@log[@done.size..end])

  events = replace(edit @waiting, [])
  @crawler = events.last()
  @done = proof_only(@done + events)
  events.map(event => Judged { event, verdict: :excluded(:crawler) })
}

// Judges the events that are still waiting, whose session has to have ended.
pub fn Judge.finish(edit self, catalog: Catalog) -> List<Judged> {
  proved require @waiting.is_empty() or is_between_sessions(@log, @taken())
  claim @waiting.is_empty() and result.size == (old @waiting).size
  claim identical(@log, old @log) and @done.size == (old @done).size + result.size
  claim judges(result, @log, (old @done).size, @done.size, catalog)

  prove if @waiting.size > 0 { is_session(@log, @done.size, @taken()) }

  events = replace(edit @waiting, [])
  @done = proof_only(@done + events)
  found = verdicts.judge(events, catalog)
  List.filled_by(events.size, index => Judged { event: events[index], verdict: found[index] })
}
