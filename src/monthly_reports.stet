// The route for a library's report of one month.
import error
import format { Flat }
import json { Json }
import time { YearMonth }
import server/http { Request, Response }
import server/verbs { Verbs }
import ./access { Librarian }
import ./long_reads
import ./periods { Period }
import ./report_rows { ArticleRow, article_rows }
import ./tally { Figures }
import ./usage

pub fn add_routes(edit router: http.Router<Text>) {
  router.with(
    long_reads.limits,
    group => group.read("GET /libraries/:library/reports/:month", show),
  )
}

data MonthlyReport is Json {
  library: Text,
  library_name: Text,
  month: YearMonth,
  figures: Flat<Figures>,
  articles: List<ArticleRow>,
}

fn show(librarian: Librarian, request: Request, month: YearMonth) -> Response {
  long_reads.read(request, (state, long_read) => {
    library = error.found(state.libraries.get(librarian.library))
    tally = usage.of_library(state, librarian, Period { from: month, through: month }, long_read)
    http.json_of(200, MonthlyReport {
      library: librarian.library,
      library_name: library.name,
      month,
      figures: Flat(tally.whole),
      articles: article_rows(state, tally),
    })
  })
}
