// The renewal report, which is a library's use over several months.
import error
import json { Json }
import time { YearMonth }
import server/http { Request, Response }
import server/verbs { Verbs }
import ./access { Librarian }
import ./long_reads { LongRead }
import ./periods { Period }
import ./queries { refuse_other_parameters }
import ./reports { ArticleRow, YearRow, article_rows, year_rows }
import ./spreadsheet
import ./state { database, State }
import ./tally { Counts, Exclusions, Figures, Tally, add_up_to, are_figures_of, in_month }
import ./usage

pub fn add_routes(edit router: http.Router<Text>) {
  router.with(long_reads.limits, group => group.read("GET /libraries/:library/usage", show))
}

pub data MonthRow is Json { month: YearMonth, events: Size, counted: Counts, excluded: Exclusions }

// Returns a row for each month in order, even one with no events.
fn month_rows(tally: Tally, period: Period) -> List<MonthRow> {
  claim every row in result {
    figures = Figures { events: row.events, counted: row.counted, excluded: row.excluded }
    are_figures_of(figures, in_month(tally.added, row.month))
  }

  period.from.through(period.through).map(month => {
    Figures { events, counted, excluded } = (tally.by_month.get(month) else Figures {})
    MonthRow { month, events, counted, excluded }
  })
}

pub data RenewalReport is Json {
  library: Text,
  library_name: Text,
  from: YearMonth,
  through: YearMonth,
  events: Size,
  counted: Counts,
  excluded: Exclusions,
  months: List<MonthRow>,
  publication_years: List<YearRow>,
  articles: List<ArticleRow>,
}

pub fn RenewalReport.period(self) -> Period { Period { from: @from, through: @through } }

pub fn report(
  state: State,
  librarian: Librarian,
  period: Period,
  long_read: LongRead,
) -> RenewalReport {
  // Its figures count the library's events of the period, and each month's count that month's.
  claim if succeeds {
    any usage.of_library(_, _, asked, _) returned tally {
      whole = Figures { events: result.events, counted: result.counted, excluded: result.excluded }
      asked == period and are_figures_of(whole, tally.added) and every row in result.months {
        figures = Figures { events: row.events, counted: row.counted, excluded: row.excluded }
        are_figures_of(figures, in_month(tally.added, row.month))
      }
    }
  }

  claim if succeeds {
    add_up_to(result.articles.map(row => row.counted), result.counted)
  }

  claim if succeeds {
    add_up_to(result.publication_years.map(row => row.counted), result.counted)
  }

  library = error.found(state.libraries.get(librarian.library))
  tally = usage.of_library(state, librarian, period, long_read)
  articles = article_rows(state, tally)
  RenewalReport {
    library: librarian.library,
    library_name: library.name,
    from: period.from,
    through: period.through,
    events: tally.events,
    counted: tally.counted,
    excluded: tally.excluded,
    months: month_rows(tally, period),
    publication_years: year_rows(articles),
    articles,
  }
}

// Only an admin gets this far with a library that isn't registered.
pub fn refuse_unknown_library(librarian: Librarian) {
  if not database.state().libraries.has(librarian.library) { fail error.not_found() }
}

pub type Format = json | csv

pub fn format_in(request: Request) -> Format {
  format = Format.from_name(queries.parameter(request, "format") else return :json)
  error.check_field("format", format, "must be json or csv")
}

pub fn RenewalReport.as_csv(self, has_doi_column: Bool) -> Response {
  sheet = spreadsheet.of_articles(@articles, has_doi_column)
  http.bytes(200, "text/csv; charset=utf-8", sheet.into_bytes())
}

fn month_in(request: Request, name: Str) -> YearMonth {
  month = YearMonth.parse(queries.parameter(request, name) else "")
  error.check_field(name, month, "must be a month, such as 2026-01")
}

fn show(librarian: Librarian, request: Request) -> Response {
  refuse_unknown_library(librarian)
  refuse_other_parameters(request, ["from", "through", "format"], "use from, through or format")
  period = Period { from: month_in(request, "from"), through: month_in(request, "through") }
  period.check()
  format = format_in(request)
  long_reads.read(request, (state, long_read) => {
    today = report(state, librarian, period, long_read)
    match format {
      :json => http.json_of(200, today)
      :csv => today.as_csv(has_doi_column: true)
    }
  })
}
