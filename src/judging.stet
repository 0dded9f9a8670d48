// Judges events as they're read from the log, without holding all of a crawler's session in memory.
// One crawler can make millions of requests, and that mustn't stop the reports.
import ./behavior { crawls }
import ./event { Event }
import ./verdicts { Catalog, Judged }

// `waiting` is the start of a session whose verdicts may depend on events still to come. `crawler`
// is the last session that was found out before its end.
pub type Judge { waiting: List<Event> = [], crawler: Text? = none }

pub fn Judge.new() -> Judge { Judge {} }

// A session is tested for crawling each time that this many more of its events are waiting.
const test_every = 1_000

// This is why the rest of a session needn't be seen once its start is a crawler's.
pub proof fn a_crawler_stays_one(events: [Event], seen: Size) {
  require seen <= events.size
  claim if crawls(events[..seen]) { crawls(events) }
}

// Takes events a session at a time, each in time order. Returns those that can now be judged.
pub fn Judge.add(edit self, event: Event, catalog: Catalog) -> List<Judged> {
  claim result.size + @waiting.size == (old @waiting).size + 1

  var judged = List<Judged>()
  if @waiting.last() is some(previous) and previous.session != event.session {
    judged = @finish(catalog)
  }

  if @crawler is some(session) and session == event.session {
    judged.push(Judged { event, verdict: :excluded(:crawler) })
    return judged
  }

  @waiting.push(event)
  if @waiting.size % test_every == 0
      and behavior.is_in_time_order(@waiting)
      and behavior.is_crawler(@waiting) {
    @crawler = event.session
    judged.append(@finish(catalog))
  }

  judged
}

// Judges the events that are still waiting. Call it after the last one.
pub fn Judge.finish(edit self, catalog: Catalog) -> List<Judged> {
  claim @waiting.is_empty() and result.size == (old @waiting).size

  events = replace(edit @waiting, [])
  found = verdicts.judge(events, catalog)
  List.filled_by(events.size, index => Judged { event: events[index], verdict: found[index] })
}
