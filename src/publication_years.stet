// Adds up a report's articles by publication year.
import time { Year }
import ./report_rows { ArticleRow, YearRow }
import ./tally { Counts, add_under, add_up_to, sums_of }

spec fn is_total_of(total: Counts, articles: [ArticleRow], year: Year) -> Bool {
  published = articles.filter(article => article.publication_year == year)
  add_up_to(published, article => article.counted, total)
}

proof fn one_more_article(
  before: Counts,
  after: Counts,
  articles: [ArticleRow],
  at: Size,
  year: Year,
) {
  require at < articles.size and is_total_of(before, articles[..at], year)
  require if articles[at].publication_year == year {
    add_up_to([before, articles[at].counted], counts => counts, after)
  } else {
    after == before
  }

  claim is_total_of(after, articles[..at + 1], year)
}

pub fn year_rows(articles: [ArticleRow]) -> List<YearRow> {
  // Each article's year has one row, which adds up the articles of that year.
  claim every article in articles {
    any row in result { row.publication_year == article.publication_year }
  }

  claim every i in 0..result.size, j in 0..i {
    result[i].publication_year != result[j].publication_year
  }

  claim every row in result { is_total_of(row.counted, articles, row.publication_year) }
  claim sums_of(result, row => row.counted) == sums_of(articles, row => row.counted)

  var by_year = Map<Year, Counts>()
  for at, article in articles {
    invariant every done in articles[..at] { by_year.has(done.publication_year) }
    invariant every year: Year {
      is_total_of(by_year.get(year) else Counts {}, articles[..at], year)
    }

    invariant sums_of(by_year.values(), it => it) == sums_of(articles[..at], it => it.counted)

    spec before = by_year
    add_under(edit by_year, article.publication_year, article.counted)
    prove every year: Year {
      is_total_of(by_year.get(year) else Counts {}, articles[..at + 1], year)
    } by {
      one_more_article(
        before.get(year) else Counts {},
        by_year.get(year) else Counts {},
        articles,
        at,
        year,
      )
    }
  }

  rows = by_year.map((publication_year, counted) => YearRow { publication_year, counted })
  rows.sorted_by(row => row.publication_year)
}
