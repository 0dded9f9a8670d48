// The route that says what became of one event.
import error
import json { Json }
import server/http { Request }
import server/verbs { Verbs }
import ./access { Website }
import ./holdings
import ./state { database, State }
import ./usage
import ./verdicts { Reason, Verdict }

pub fn add_routes(edit router: http.Router<Text>) {
  router.with(usage.long_read, group => group.read("GET /events/:id*", show))
}

// `library` is absent if no library held the address on the event's date.
data Counted { article: Text, is_unique_read: Bool, library: Text? }
data Excluded { reason: Reason }
type Explanation = counted(Counted) | excluded(Excluded)
Explanation is Json { tag = :member("status") }

fn show(_: Website, request: Request, id: http.WithSlashes) -> Explanation {
  database.read(request, state => explain(state, id.text))
}

fn explain(state: State, id: Str) -> Explanation {
  event = error.found(state.events.find(id))
  catalog = state.catalog()
  found = state.events.judge_session(event.session, catalog).first_where(it => it.event.id == id)
  verdict = found?.verdict else panic("an event is in its session")
  match verdict {
    :excluded(reason) => :excluded(Excluded { reason })
    :counted(use) => {
      library = holdings.holder(state.holdings.all().values(), event.address, event.date())
      :counted(Counted { article: use.article, is_unique_read: use.is_unique_read, library })
    }
  }
}
