// The route for the editors' totals, which cover the whole journal and name no library.
import format { Flat }
import json { Json }
import time { YearMonth }
import server/http { Request, Response }
import server/verbs { Verbs }
import ./access { Editor }
import ./long_reads
import ./periods { Period }
import ./publication_years { year_rows }
import ./queries { refuse_other_parameters }
import ./report_rows { ArticleRow, YearRow, article_rows }
import ./tally { Figures }
import ./usage

pub fn add_routes(edit router: http.Router<Text>) {
  router.with(long_reads.limits, group => group.read("GET /totals", show))
}

// The months in which the use took place. Both are included.
data TotalsQuery is http.Query { from: YearMonth?, through: YearMonth? }

data Totals is Json {
  figures: Flat<Figures>,
  publication_years: List<YearRow>,
  articles: List<ArticleRow>,
}

fn show(editor: Editor, request: Request, query: http.Later<TotalsQuery>) -> Response {
  refuse_other_parameters(request, ["from", "through"], "use from or through")
  TotalsQuery { from, through } = query.read()
  period = Period {
    from: from else YearMonth { year: 0, month: 1 },
    through: through else YearMonth { year: 9999, month: 12 },
  }

  period.check_order()
  long_reads.read(request, (state, long_read) => {
    tally = usage.of_journal(state, editor, period, long_read)
    articles = article_rows(state, tally)
    http.json_of(200, Totals {
      figures: Flat(tally.whole),
      publication_years: year_rows(articles),
      articles,
    })
  })
}
