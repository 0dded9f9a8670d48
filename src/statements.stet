// The routes for statements. A statement is a renewal report that's saved as it stood.
import error
import format { Flat }
import json { Json }
import time { YearMonth }
import server/http { Request, Response }
import server/slots
import server/verbs { Verbs }
import ./access { Librarian, refuse_unknown_library }
import ./archive { Statement }
import ./bad_fields { bad_field }
import ./changes
import ./long_reads
import ./names { StatementId }
import ./periods { Period }
import ./queries { Format, format_in, refuse_other_parameters }
import ./renewal_report { RenewalReport }
import ./spreadsheet
import ./state { database }

pub fn add_routes(edit router: http.Router<Text>) {
  router.read("GET /libraries/:library/statements", list)
  router.with(long_reads.limits, group => {
    group.write("PUT /libraries/:library/statements/:id", save)
    group.read("GET /libraries/:library/statements/:id", show)
    group.read("GET /libraries/:library/statements/:id/changes", show_changes)
  })
}

fn refuse_any_parameter(request: Request) {
  refuse_other_parameters(request, [], "this route takes no parameters")
}

data SummaryView is Json { id: Text, from: YearMonth, through: YearMonth, issued_at: Moment }
data StatementList is Json { statements: List<SummaryView> }

fn list(librarian: Librarian, request: Request) -> StatementList {
  refuse_unknown_library(librarian)
  refuse_any_parameter(request)
  rows = database.read(request, state => state.archive.list(librarian.library))
  StatementList {
    statements: rows.map(((key, summary)) => {
      Period { from, through } = summary.period
      SummaryView { id: key.1, from, through, issued_at: summary.issued_at }
    }),
  }
}

data StatementView is Json { id: Text, issued_at: Moment, report: Flat<RenewalReport> }

fn view(id: Str, take statement: Statement) -> StatementView {
  Statement { issued_at, report, .. } = take statement
  StatementView { id, issued_at, report: Flat(report) }
}

fn send_saved(librarian: Librarian, request: Request, id: Str, form: Format) -> Response {
  database.read(request, state => {
    statement = error.found(state.archive.get((librarian.library, id)))
    match form {
      :json => http.json_of(200, view(id, statement))
      :csv => spreadsheet.reply(statement.report.articles, statement.has_doi_column)
    }
  })
}

fn show(librarian: Librarian, request: Request, id: StatementId) -> Response {
  refuse_unknown_library(librarian)
  refuse_other_parameters(request, ["format"], "use format")
  send_saved(librarian, request, id, format_in(request))
}

fn show_changes(librarian: Librarian, request: Request, id: StatementId) -> Response {
  refuse_unknown_library(librarian)
  refuse_any_parameter(request)
  long_reads.read(request, (state, long_read) => {
    issued = error.found(state.archive.get((librarian.library, id))).report
    today = renewal_report.of_library(state, librarian, issued.period(), long_read)
    http.json_of(200, changes.between(today, issued))
  })
}

// The report may take minutes, so it's worked out before the change, which other writers wait for.
// The id already makes this safe to repeat, so it needs no idempotency key.
fn save(
  librarian: Librarian,
  request: Request,
  id: StatementId,
  form: http.Later<Period>,
) -> Response {
  refuse_unknown_library(librarian)
  refuse_any_parameter(request)
  period = form.read()
  period.check()
  if period.through >= time.date(Clock.now()).year_month() {
    fail bad_field("through", "must be a month that has ended")
  }

  if database.state().archive.is_new((librarian.library, id), period) {
    (statement, created) = long_reads.read(request, (state, long_read) => {
      report = renewal_report.of_library(state, librarian, period, long_read)
      draft = Statement { issued_at: long_read.began, report, has_doi_column: true }
      (draft, http.json_of(201, view(id, draft)))
    })

    // Another request may have taken the id, or the library's last place, in the meantime.
    if add_in_turn(librarian, id, statement) { return created }
  }

  send_saved(librarian, request, id, :json)
}

// A large statement takes seconds to save. They queue here and not in the store, where other writes
// would run out of time behind them.
fn add_in_turn(librarian: Librarian, id: Str, statement: Statement) -> Bool {
  slots.run_when_free("statements", () => 1, forever, () => {
    database.change(librarian.caller, (state, _) => state.archive.add(id, statement))
  }) else fail error.unavailable("the request ended before its turn to be saved")
}
