// The renewal report, which is a library's use over several months. A statement saves one.
import error
import json { Json }
import time { YearMonth }
import ./access { Librarian }
import ./long_reads { LongRead }
import ./periods { Period }
import ./publication_years { year_rows }
import ./report_rows { ArticleRow, MonthRow, YearRow, article_rows, has_own_figures, month_rows }
import ./state { State }
import ./tally { Counts, Exclusions, Figures, add_up_to, are_figures_of }
import ./usage

pub data RenewalReport is Json {
  library: Text,
  library_name: Text,
  from: YearMonth,
  through: YearMonth,
  events: Size,
  counted: Counts,
  excluded: Exclusions,
  months: List<MonthRow>,
  publication_years: List<YearRow>,
  articles: List<ArticleRow>,
}

pub fn RenewalReport.period(self) -> Period { Period { from: @from, through: @through } }

spec fn RenewalReport.figures(self) -> Figures {
  Figures { events: @events, counted: @counted, excluded: @excluded }
}

pub fn of_library(
  state: State,
  librarian: Librarian,
  period: Period,
  long_read: LongRead,
) -> RenewalReport {
  // Its figures count the library's events of the period, and each month's count that month's.
  claim if succeeds {
    any usage.of_library(_, _, asked, _) returned tally {
      asked == period
        and are_figures_of(result.figures(), tally.added)
        and every row in result.months { has_own_figures(row, tally) }
    }
  }

  claim if succeeds {
    add_up_to(result.articles, row => row.counted, result.counted)
  }

  claim if succeeds {
    add_up_to(result.publication_years, row => row.counted, result.counted)
  }

  library = error.found(state.libraries.get(librarian.library))
  tally = usage.of_library(state, librarian, period, long_read)
  Figures { events, counted, excluded } = tally.whole
  articles = article_rows(state, tally)
  RenewalReport {
    library: librarian.library,
    library_name: library.name,
    from: period.from,
    through: period.through,
    events,
    counted,
    excluded,
    months: month_rows(tally, period),
    publication_years: year_rows(articles),
    articles,
  }
}
