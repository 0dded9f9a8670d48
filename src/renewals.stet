// The route for a library's renewal report.
import error
import time { YearMonth }
import server/http { Request, Response }
import server/verbs { Verbs }
import ./access { Librarian, refuse_unknown_library }
import ./long_reads
import ./periods { Period }
import ./queries { format_in, refuse_other_parameters }
import ./renewal_report
import ./spreadsheet

pub fn add_routes(edit router: http.Router<Text>) {
  router.with(long_reads.limits, group => group.read("GET /libraries/:library/usage", show))
}

fn month_in(request: Request, name: Str) -> YearMonth {
  month = YearMonth.parse(queries.parameter(request, name) else "")
  error.check_field(name, month, "must be a month, such as 2026-01")
}

fn show(librarian: Librarian, request: Request) -> Response {
  refuse_unknown_library(librarian)
  refuse_other_parameters(request, ["from", "through", "format"], "use from, through or format")
  period = Period { from: month_in(request, "from"), through: month_in(request, "through") }
  period.check()
  format = format_in(request)
  long_reads.read(request, (state, long_read) => {
    today = renewal_report.of_library(state, librarian, period, long_read)
    match format {
      :json => http.json_of(200, today)
      :csv => spreadsheet.reply(today.articles, has_doi_column: true)
    }
  })
}
