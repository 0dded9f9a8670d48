// The routes for reports. They show counts, and never a session or an address.
import error
import json { Json }
import time { Year, YearMonth }
import server/http { Request }
import server/verbs { Verbs }
import ./access { Librarian }
import ./state { database, State }
import ./tally { Counts, Exclusions, Tally }
import ./usage

pub fn add_routes(edit router: http.Router<Text>) {
  router.read("GET /libraries/:library/reports/:month", show_library_report)
}

data ArticleRow is Json { id: Text, title: Text, publication_year: Year, counted: Counts }

// Returns a row for each article that was used, in order of id.
fn article_rows(state: State, tally: Tally) -> List<ArticleRow> {
  rows = tally.by_article.map((id, counted) => {
    article = state.articles.get(id) else panic("only an article in the catalog is counted")
    ArticleRow { id, title: article.title, publication_year: article.publication_year, counted }
  })

  rows.sorted_by(row => row.id[..])
}

data LibraryReport is Json {
  library: Text,
  month: YearMonth,
  events: Size,
  counted: Counts,
  excluded: Exclusions,
  articles: List<ArticleRow>,
}

fn show_library_report(librarian: Librarian, request: Request, month: YearMonth) -> LibraryReport {
  database.read(request, state => {
    if not state.libraries.has(librarian.library) { fail error.not_found() }
    tally = usage.of_library(state, librarian, month)
    LibraryReport {
      library: librarian.library,
      month,
      events: tally.events,
      counted: tally.counted,
      excluded: tally.excluded,
      articles: article_rows(state, tally),
    }
  })
}
