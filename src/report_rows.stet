// A report's rows. Statements save these, so a change here is a change to the stored data.
import json { Json }
import time { Year, YearMonth }
import ./names { Doi }
import ./periods { Period }
import ./state { Article, State }
import ./tally { Counts, Exclusions, Figures, Tally, add_up_to, are_figures_of, in_month }

pub data ArticleRow is Json {
  id: Text,
  title: Text,
  publication_year: Year,
  counted: Counts,
  doi: Doi? = none,
}

pub data YearRow is Json { publication_year: Year, counted: Counts }

// It has a `Figures`' fields in place of one, because that's how statements have saved it.
pub data MonthRow is Json { month: YearMonth, events: Size, counted: Counts, excluded: Exclusions }

// Returns a row for each article that was used, in order of id.
pub fn article_rows(state: State, tally: Tally) -> List<ArticleRow> {
  claim result.size == tally.by_article.size
  claim every id, _ in tally.by_article {
    any row in result { row.id == id }
  }

  claim every row in result {
    tally.by_article.get(row.id) == some(row.counted)
      and state.articles.row(row.id) is some(article)
      and row.title == article.title
      and row.publication_year == article.publication_year
      and row.doi == article.doi
  }

  claim add_up_to(result, row => row.counted, tally.whole.counted)

  rows = tally.by_article.map((id, counted) => {
    article = state.articles.get(id) else panic("only an article in the catalog is counted")
    Article { title, publication_year, doi, .. } = article
    ArticleRow { id, title, publication_year, counted, doi }
  })

  rows.sorted_by(row => row.id[..])
}

pub spec fn has_own_figures(row: MonthRow, tally: Tally) -> Bool {
  MonthRow { month, events, counted, excluded } = row
  are_figures_of(Figures { events, counted, excluded }, in_month(tally.added, month))
}

// Returns a row for each month in order, even one with no events.
pub fn month_rows(tally: Tally, period: Period) -> List<MonthRow> {
  claim every row in result { has_own_figures(row, tally) }

  period.from.through(period.through).map(month => {
    Figures { events, counted, excluded } = (tally.by_month.get(month) else Figures {})
    MonthRow { month, events, counted, excluded }
  })
}
