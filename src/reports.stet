// The routes for reports. They show counts, and never a session or an address. Each is encoded
// inside its read, since a large one would take more than a request's CPU time outside it.
import error
import format { Flat }
import json { Json }
import time { Year, YearMonth }
import server/http { Request, Response }
import server/verbs { Verbs }
import ./access { Editor, Librarian }
import ./long_reads
import ./names { Doi }
import ./periods { Period }
import ./queries { refuse_other_parameters }
import ./state { database, Article, State }
import ./tally { Counts, Figures, Tally, add_under, add_up_to, sums_of }
import ./usage

pub fn add_routes(edit router: http.Router<Text>) {
  router.with(long_reads.limits, group => {
    group.read("GET /libraries/:library/reports/:month", show_library_report)
    group.read("GET /totals", show_totals)
  })
}

// A statement saves these, so its rows keep the DOIs that they had when it was issued.
pub data ArticleRow is Json {
  id: Text,
  title: Text,
  publication_year: Year,
  counted: Counts,
  doi: Doi? = none,
}

// Returns a row for each article that was used, in order of id.
pub fn article_rows(state: State, tally: Tally) -> List<ArticleRow> {
  claim result.size == tally.by_article.size
  claim every id, _ in tally.by_article {
    any row in result { row.id == id }
  }

  claim every row in result {
    tally.by_article.get(row.id) == some(row.counted)
      and state.articles.row(row.id) is some(article)
      and row.title == article.title
      and row.publication_year == article.publication_year
      and row.doi == article.doi
  }

  claim add_up_to(result, row => row.counted, tally.whole.counted)

  rows = tally.by_article.map((id, counted) => {
    article = state.articles.get(id) else panic("only an article in the catalog is counted")
    Article { title, publication_year, doi, .. } = article
    ArticleRow { id, title, publication_year, counted, doi }
  })

  rows.sorted_by(row => row.id[..])
}

data LibraryReport is Json {
  library: Text,
  library_name: Text,
  month: YearMonth,
  figures: Flat<Figures>,
  articles: List<ArticleRow>,
}

fn show_library_report(librarian: Librarian, request: Request, month: YearMonth) -> Response {
  long_reads.read(request, (state, long_read) => {
    library = error.found(state.libraries.get(librarian.library))
    tally = usage.of_library(state, librarian, Period { from: month, through: month }, long_read)
    http.json_of(200, LibraryReport {
      library: librarian.library,
      library_name: library.name,
      month,
      figures: Flat(tally.whole),
      articles: article_rows(state, tally),
    })
  })
}

pub data YearRow is Json { publication_year: Year, counted: Counts }

spec fn is_total_of(total: Counts, articles: [ArticleRow], year: Year) -> Bool {
  published = articles.filter(article => article.publication_year == year)
  add_up_to(published, article => article.counted, total)
}

proof fn one_more_article(
  before: Counts,
  after: Counts,
  articles: [ArticleRow],
  at: Size,
  year: Year,
) {
  require at < articles.size and is_total_of(before, articles[..at], year)
  require if articles[at].publication_year == year {
    add_up_to([before, articles[at].counted], counts => counts, after)
  } else {
    after == before
  }

  claim is_total_of(after, articles[..at + 1], year)
}

pub fn year_rows(articles: [ArticleRow]) -> List<YearRow> {
  // Each article's year has one row, which adds up the articles of that year.
  claim every article in articles {
    any row in result { row.publication_year == article.publication_year }
  }

  claim every i in 0..result.size, j in 0..i {
    result[i].publication_year != result[j].publication_year
  }

  claim every row in result { is_total_of(row.counted, articles, row.publication_year) }
  claim sums_of(result, row => row.counted) == sums_of(articles, row => row.counted)

  var by_year = Map<Year, Counts>()
  for at, article in articles {
    invariant every done in articles[..at] { by_year.has(done.publication_year) }
    invariant every year: Year {
      is_total_of(by_year.get(year) else Counts {}, articles[..at], year)
    }

    invariant sums_of(by_year.values(), it => it) == sums_of(articles[..at], it => it.counted)

    spec before = by_year
    add_under(edit by_year, article.publication_year, article.counted)
    prove every year: Year {
      is_total_of(by_year.get(year) else Counts {}, articles[..at + 1], year)
    } by {
      one_more_article(
        before.get(year) else Counts {},
        by_year.get(year) else Counts {},
        articles,
        at,
        year,
      )
    }
  }

  rows = by_year.map((publication_year, counted) => YearRow { publication_year, counted })
  rows.sorted_by(row => row.publication_year)
}

// The months in which the use took place. Both are included.
data TotalsQuery is http.Query { from: YearMonth?, through: YearMonth? }

data Totals is Json {
  figures: Flat<Figures>,
  publication_years: List<YearRow>,
  articles: List<ArticleRow>,
}

fn show_totals(editor: Editor, request: Request, query: http.Later<TotalsQuery>) -> Response {
  refuse_other_parameters(request, ["from", "through"], "use from or through")
  TotalsQuery { from, through } = query.read()
  period = Period {
    from: from else YearMonth { year: 0, month: 1 },
    through: through else YearMonth { year: 9999, month: 12 },
  }

  period.check_order()
  long_reads.read(request, (state, long_read) => {
    tally = usage.of_journal(state, editor, period, long_read)
    articles = article_rows(state, tally)
    http.json_of(200, Totals {
      figures: Flat(tally.whole),
      publication_years: year_rows(articles),
      articles,
    })
  })
}
