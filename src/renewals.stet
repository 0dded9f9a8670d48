// The renewal report, which is a library's use over several months.
import error
import json { Json }
import time { YearMonth }
import server/http { Request, Response }
import server/verbs { Verbs }
import ./access { Librarian }
import ./long_reads { LongRead }
import ./periods { Period }
import ./publication_years { year_rows }
import ./queries { refuse_other_parameters }
import ./report_rows { ArticleRow, MonthRow, YearRow, article_rows, has_own_figures, month_rows }
import ./spreadsheet
import ./state { database, State }
import ./tally { Counts, Exclusions, Figures, add_up_to, are_figures_of }
import ./usage

pub fn add_routes(edit router: http.Router<Text>) {
  router.with(long_reads.limits, group => group.read("GET /libraries/:library/usage", show))
}

pub data RenewalReport is Json {
  library: Text,
  library_name: Text,
  from: YearMonth,
  through: YearMonth,
  events: Size,
  counted: Counts,
  excluded: Exclusions,
  months: List<MonthRow>,
  publication_years: List<YearRow>,
  articles: List<ArticleRow>,
}

pub fn RenewalReport.period(self) -> Period { Period { from: @from, through: @through } }

spec fn RenewalReport.figures(self) -> Figures {
  Figures { events: @events, counted: @counted, excluded: @excluded }
}

pub fn report(
  state: State,
  librarian: Librarian,
  period: Period,
  long_read: LongRead,
) -> RenewalReport {
  // Its figures count the library's events of the period, and each month's count that month's.
  claim if succeeds {
    any usage.of_library(_, _, asked, _) returned tally {
      asked == period
        and are_figures_of(result.figures(), tally.added)
        and every row in result.months { has_own_figures(row, tally) }
    }
  }

  claim if succeeds {
    add_up_to(result.articles, row => row.counted, result.counted)
  }

  claim if succeeds {
    add_up_to(result.publication_years, row => row.counted, result.counted)
  }

  library = error.found(state.libraries.get(librarian.library))
  tally = usage.of_library(state, librarian, period, long_read)
  Figures { events, counted, excluded } = tally.whole
  articles = article_rows(state, tally)
  RenewalReport {
    library: librarian.library,
    library_name: library.name,
    from: period.from,
    through: period.through,
    events,
    counted,
    excluded,
    months: month_rows(tally, period),
    publication_years: year_rows(articles),
    articles,
  }
}

// Only an admin gets this far with a library that isn't registered.
pub fn refuse_unknown_library(librarian: Librarian) {
  if not database.state().libraries.has(librarian.library) { fail error.not_found() }
}

pub type Format = json | csv

pub fn format_in(request: Request) -> Format {
  format = Format.from_name(queries.parameter(request, "format") else return :json)
  error.check_field("format", format, "must be json or csv")
}

pub fn RenewalReport.as_csv(self, has_doi_column: Bool) -> Response {
  sheet = spreadsheet.of_articles(@articles, has_doi_column)
  http.bytes(200, "text/csv; charset=utf-8", sheet.into_bytes())
}

fn month_in(request: Request, name: Str) -> YearMonth {
  month = YearMonth.parse(queries.parameter(request, name) else "")
  error.check_field(name, month, "must be a month, such as 2026-01")
}

fn show(librarian: Librarian, request: Request) -> Response {
  refuse_unknown_library(librarian)
  refuse_other_parameters(request, ["from", "through", "format"], "use from, through or format")
  period = Period { from: month_in(request, "from"), through: month_in(request, "through") }
  period.check()
  format = format_in(request)
  long_reads.read(request, (state, long_read) => {
    today = report(state, librarian, period, long_read)
    match format {
      :json => http.json_of(200, today)
      :csv => today.as_csv(has_doi_column: true)
    }
  })
}
