// Judges events as they're read from the log, without holding all of a crawler's session in memory.
// One crawler can make millions of requests, and that mustn't stop the reports.
import ./behavior { crawls }
import ./event { Event }
import ./verdicts { Catalog, Judged, is_right }

// Events are in order of session ID, then time, and then id.
pub spec fn in_log_order(log: [Event]) -> Bool {
  every i in 0..log.size, j in i + 1..log.size {
    (log[i].session, log[i].at, log[i].id) < (log[j].session, log[j].at, log[j].id)
  }
}

pub proof fn no_event_is_repeated(log: [Event]) {
  claim if in_log_order(log) {
    every event: Event { log.count_of(event) <= 1 }
  }
}

pub spec fn with_session_id(log: [Event], session: Text) -> [Event] {
  log.filter(event => event.session == session)
}

// This is why one session ID's events can be read and judged without the others.
pub proof fn an_id_is_a_log(log: [Event], session: Text) {
  claim if in_log_order(log) { in_log_order(with_session_id(log, session)) }
  claim with_session_id(with_session_id(log, session), session) == with_session_id(log, session)
}

// Whether an event has its own verdict, given the whole of its session in the log.
pub spec fn is_judged_right(judged: Judged, log: [Event], catalog: Catalog) -> Bool {
  session = with_session_id(log, judged.event.session)
  any index in 0..session.size {
    session[index] == judged.event and is_right(judged.verdict, session, index, catalog)
  }
}

// Whether `all` is the log's events from `start` to `end`, each with its own verdict.
pub spec fn judges(all: [Judged], log: [Event], start: Int, end: Int, catalog: Catalog) -> Bool {
  0 <= start and end <= log.size and all.size == end - start and every i in 0..all.size {
    all[i].event == log[start + i] and is_judged_right(all[i], log, catalog)
  }
}

// Whether no session has events on both sides of this position.
spec fn is_between_sessions(log: [Event], at: Int) -> Bool {
  at <= 0 or at >= log.size or log[at - 1].session != log[at].session
}

// `waiting` is the start of a session whose verdicts may depend on events still to come. `crawler`
// is the last session that was found out before its end. For proofs, `log` is all the events that
// it's to be given, and `done` is those that it has judged.
pub type Judge {
  pub readonly waiting: List<Event> = [],
  crawler: Text? = none,
  pub readonly log: ProofOnly<List<Event>>,
  pub readonly done: ProofOnly<List<Event>> = proof_only([]),
}
  claim @done.size + @waiting.size <= @log.size
  claim every i in 0..@waiting.size { @waiting[i] == @log[@done.size + i] }
  claim every event in @waiting {
    event.session == @waiting[0].session and @crawler != some(event.session)
  }

  // Only a crawler's session is ever judged in parts.
  claim if not is_between_sessions(@log, @done.size) { @crawler == some(@log[@done.size].session) }
  claim if in_log_order(@log) and @crawler is some(session) {
    crawls(with_session_id(@log, session))
  }

pub fn Judge.new(log: ProofOnly<List<Event>>) -> Judge { Judge { log } }

pub spec fn Judge.taken(self) -> Int { @done.size + @waiting.size }

// A session is tested for crawling each time that this many more of its events are waiting.
const test_every = 1_000

fn has_just_crawled(events: [Event]) -> Bool {
  claim if result { crawls(events) }

  // It's called again and again as a session grows, so its work mustn't grow too.
  claim before behavior.is_in_time_order(tested) { tested.size <= 2_000 }
  claim before behavior.is_crawler(tested) { tested.size <= 2_000 }

  // Each test overlaps the one before by more events than it takes to be too fast.
  latest = events[max(events.size - 2 * test_every, 0)..]
  behavior.is_in_time_order(latest) and behavior.is_crawler(latest)
}

// This is why the rest of a session needn't be seen once its start is a crawler's.
pub proof fn a_crawler_stays_one(events: [Event], seen: Size) {
  require seen <= events.size
  claim if crawls(events[..seen]) { crawls(events) }
}

// In the log's order, a session's events are all together.
proof fn run_starts_its_session(log: [Event], start: Int, run: [Event]) {
  require in_log_order(log), run.size > 0, 0 <= start, start + run.size <= log.size
  require every i in 0..run.size {
    run[i] == log[start + i] and run[i].session == run[0].session
  }

  require is_between_sessions(log, start)
  claim run.is_prefix_of(with_session_id(log, run[0].session))
  claim if is_between_sessions(log, start + run.size) {
    run == with_session_id(log, run[0].session)
  }

  name = run[0].session
  end = start + run.size
  prove log == log[..start] + run + log[end..]
  prove every event in log[..start] { event.session != name }
  prove with_session_id(log[..start], name).size == 0
  prove with_session_id(run, name) == run
  prove with_session_id(log, name) == run + with_session_id(log[end..], name)
  if is_between_sessions(log, end) {
    prove every event in log[end..] { event.session != name }
  }
}

// Takes the log's next event, and returns those that can now be judged.
pub fn Judge.add(edit self, event: Event, catalog: Catalog) -> List<Judged> {
  proved require @taken() < @log.size and event == @log[@taken()]
  claim result.size + @waiting.size == (old @waiting).size + 1
  claim identical(@log, old @log) and @done.size == (old @done).size + result.size
  claim if in_log_order(@log) { judges(result, @log, (old @done).size, @done.size, catalog) }

  // However long a session is, no more than this much of it is kept.
  claim @waiting.size <= 5_000

  var judged = List<Judged>()
  if @waiting.last() is some(previous) and previous.session != event.session {
    judged = @finish(catalog)
  }

  if @crawler is some(session) and session == event.session {
    @done = proof_only(@done + [event])
    judged.push(Judged { event, verdict: :excluded(:crawler) })
    return judged
  }

  @waiting.push(event)
  is_too_long = @waiting.size > behavior.max_events_in_a_session
  if is_too_long or (@waiting.size % test_every == 0 and has_just_crawled(@waiting)) {
    judged.append(@exclude_crawler(proof_only(catalog)))
  }

  judged
}

// Excludes the events that are waiting, and the rest of their session as it comes.
fn Judge.exclude_crawler(edit self, catalog: ProofOnly<Catalog>) -> List<Judged> {
  proved require crawls(@waiting)
  claim @waiting.is_empty() and result.size == (old @waiting).size
  claim identical(@log, old @log) and @done.size == (old @done).size + result.size
  claim if in_log_order(@log) { judges(result, @log, (old @done).size, @done.size, catalog) }

  prove if in_log_order(@log) {
    @waiting.is_prefix_of(with_session_id(@log, @waiting[0].session))
  } by {
    run_starts_its_session(@log, @done.size, @waiting)
  }

  // The waiting events are the start of their session, so the whole of it is a crawler's.
  prove if in_log_order(@log) { crawls(with_session_id(@log, @waiting[0].session)) }

  events = replace(edit @waiting, [])
  @crawler = events[0].session
  @done = proof_only(@done + events)
  events.map(event => Judged { event, verdict: :excluded(:crawler) })
}

// Judges the events that are still waiting, whose session has to have ended.
pub fn Judge.finish(edit self, catalog: Catalog) -> List<Judged> {
  proved require @waiting.is_empty() or is_between_sessions(@log, @taken())
  claim @waiting.is_empty() and result.size == (old @waiting).size
  claim identical(@log, old @log) and @done.size == (old @done).size + result.size
  claim if in_log_order(@log) { judges(result, @log, (old @done).size, @done.size, catalog) }

  prove if in_log_order(@log) and @waiting.size > 0 {
    @waiting == with_session_id(@log, @waiting[0].session)
  } by {
    run_starts_its_session(@log, @done.size, @waiting)
  }

  events = replace(edit @waiting, [])
  @done = proof_only(@done + events)
  found = verdicts.judge(events, catalog)
  List.filled_by(events.size, index => Judged { event: events[index], verdict: found[index] })
}
