// The routes that say what became of one event.
import error
import json { Json }
import server/http { Request }
import server/verbs { Verbs }
import ./access { Website }
import ./event { Event }
import ./event_log { EventLog }
import ./holdings
import ./judging { is_judged_right, with_session_id }
import ./long_reads { LongRead }
import ./names { WebsiteId }
import ./state { database, State }
import ./usage
import ./verdicts { Catalog, Judged, Reason, Use, Verdict }

pub fn add_routes(edit router: http.Router<Text>) {
  router.with(long_reads.limits, group => {
    group.read("GET /events/:id*", show)
    group.read("GET /events", show_by_query)
  })
}

// `library` is absent if no library held the address on the event's date.
data Counted { article: Text, is_unique_read: Bool, library: Text? }
data Excluded { reason: Reason }
type Explanation = counted(Counted) | excluded(Excluded)
Explanation is Json { tag = :member("status") }

fn show(_: Website, request: Request, id: http.WithSlashes) -> Explanation {
  long_reads.read(request, (state, long_read) => explain(state, id.text, long_read))
}

data Wanted is http.Query { id: WebsiteId }

// A query can hold any id, including those that a path can't, such as "..".
fn show_by_query(_: Website, request: Request, wanted: Wanted) -> Explanation {
  long_reads.read(request, (state, long_read) => explain(state, wanted.id, long_read))
}

spec fn verdict_in(explanation: Explanation) -> Verdict {
  match explanation {
    :excluded(excluded) => :excluded(excluded.reason)
    :counted(counted) =>
      :counted(Use { article: counted.article, is_unique_read: counted.is_unique_read })
  }
}

// Whether it states this event's own verdict, and the library whose report counts it.
spec fn explains(explanation: Explanation, event: Event, state: State, catalog: Catalog) -> Bool {
  judged = Judged { event, verdict: verdict_in(explanation) }
  if not is_judged_right(judged, state.events.all(), catalog) { return false }
  :counted(counted) = explanation else return true
  if counted.library is some(library) {
    return usage.is_credited(event, state, library, event.month())
  }

  every library: Text { not usage.is_credited(event, state, library, event.month()) }
}

fn explain(state: State, id: Str, _: LongRead) -> Explanation {
  claim if succeeds and state.events.is_valid() {
    any event: Event, catalog: Catalog {
      event.id == id and state.has_catalog(catalog) and explains(result, event, state, catalog)
    }
  }

  event = error.found(state.events.find(id))
  catalog = state.catalog()
  judged = find_judged(state.events, event.session, id, catalog)
  match judged.verdict {
    :excluded(reason) => :excluded(Excluded { reason })
    :counted(use) => {
      library =
        holdings.holder(state.holdings.all().values(), judged.event.address, judged.event.date())
      :counted(Counted { article: use.article, is_unique_read: use.is_unique_read, library })
    }
  }
}

fn find_judged(log: EventLog, session_id: Str, id: Str, catalog: Catalog) -> Judged {
  claim result.event.id == id
  claim if log.is_valid() { is_judged_right(result, log.all(), catalog) }

  proof event_log.valid_log_is_in_order(log)
  proof judging.an_id_is_a_log(log.all(), session_id, catalog)
  for judged in log.judge_sessions(session_id, catalog) {
    if judged.event.id == id { return judged }
  }

  panic("an event is in its session")
}
