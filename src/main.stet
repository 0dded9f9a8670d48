// A service that turns a journal's access events into usage reports for libraries and editors.
//
// What must never happen, and what stops it. The numbers are those of the rules in NOTES.md.
// 1.  An event is lost or counted twice. Each has a unique id, the claims in usage.stet say which
//     events a report has, and Tally's make it add up.
// 2.  A recorded event is edited or removed. `State.rules` is proved to rule that out.
// 3.  A double click or a crawler counts, or one session is two reads of an article. The claims in
//     behavior.stet and verdicts.stet rule those out, and those in judging.stet and reading.stet
//     carry that to the events on the disk.
// 4.  Something outside an event's session changes its verdict. The claims in sessions.stet say
//     what a session is, and `judging.only_its_session_matters` rules that out.
// 5.  Use goes to the wrong library, or to two. The claims in holdings.stet and usage.stet say
//     whose it is, and `State.rules` is proved to keep ranges apart.
// 6.  A librarian learns of another library's use. `usage.of_library` takes its library from a
//     `Librarian`, which only access.stet can make, and privacy.tests looks for other leaks.
// 7.  A reply has a session ID or a reader's address. privacy.tests tries every route.
// 8.  A long session, or a robot's many session IDs, stop a report or an explanation. The claims on
//     `Reading` and `EventLog.session_ids_from` limit what's held, and long_reads.stet starts a
//     read again if the store ends it. slow/longest_session.py and slow/most_sessions.py try
//     millions.
// 9.  A renewal report disagrees with the monthly ones, or doesn't add up. Both come from
//     `usage.of_library`. See the claims in renewal_report.stet and tally.stet, and the comparison
//     with a model in usage.tests.
// 10. A statement mixes two moments, or its changes don't lead to today's figures. Each is worked
//     out in one read of the store, changes.stet has claims, and usage.tests adds up every figure.
// 11. An issued statement changes, or is lost. archive.stet keeps a copy of all that it shows,
//     `State.rules` is proved to keep that as it was, and statements.tests crashes the server.
// 12. Saving a statement makes a valid write fail. Statements are saved one at a time, `main` gives
//     each write the CPU time to follow one, and slow/busy_writers.py tries every kind.
// 13. A row mixes two articles' titles, years and DOIs. The claims on `report_rows.article_rows`
//     and `changes.article_changes` rule that out.
// 14. A DOI changes a figure. Events are judged against `State.catalog`, which has only versions
//     and ids, and usage.tests sets, corrects and removes DOIs.

import cores
import settings
import system
import server/config
import server/http
import server/saved_state
import server/saved_state_disk
import ./access
import ./api_keys
import ./catalog
import ./explanations
import ./intake
import ./libraries
import ./monthly_reports
import ./ranges
import ./renewals
import ./state { database }
import ./statements
import ./totals

fn add_routes(edit router: http.Router<Text>) {
  api_keys.add_routes(edit router)
  catalog.add_routes(edit router)
  explanations.add_routes(edit router)
  intake.add_routes(edit router)
  libraries.add_routes(edit router)
  monthly_reports.add_routes(edit router)
  ranges.add_routes(edit router)
  renewals.add_routes(edit router)
  statements.add_routes(edit router)
  totals.add_routes(edit router)
  router.health("/healthz", () => true)
}

pub fn main() {
  system.private_file_modes()
  host = settings.host("HOST") else "127.0.0.1"
  port = settings.port("PORT") else 8080
  admins = config.tokens_from_env("ADMIN_TOKENS")

  // Any write may have to help compact the store after a large statement, and that counts as its
  // own CPU time. So every route gets the most that it can.
  http_config = http.Config { max_body: 256 << 10, cpu: 60s, staff_role: access.admin_rank }

  // A statement is saved in one change, however many articles it has. Any other change is limited
  // by the size of its request.
  store_options = saved_state.Options { max_change_bytes: system.no_limit }

  // Check the settings first, since opening the data may upgrade it, and that can't be undone.
  http_config.validate(host)
  with saved_state.Store = saved_state_disk.open(database, store_options) {
    cores.each(config.core_count(port), _ => {
      http.serve(
        host,
        port,
        http_config,
        request => access.sign_in(admins, request),
        http.coded_errors,
        add_routes,
        store: database.upkeep(),
      )
    })
  }
}
