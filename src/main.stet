// A service that turns a journal's access events into usage reports for libraries and editors.
//
// What must never happen, and what stops it:
// - An event is lost or counted twice. event_log.stet only adds events, each under a unique id, and
//   Tally's claims make every report add up.
// - A double click or a crawler counts, or one session is two reads of an article. The claims in
//   behavior.stet and verdicts.stet rule those out.
// - Use goes to the wrong library, or to two. The claims in holdings.stet say who held an address,
//   and `State.rules` is proved to keep ranges apart.
// - A librarian sees another library's report. `usage.of_library` takes its library from a
//   `Librarian`, which only access.stet can make.

import cores
import settings
import system
import server/config
import server/http
import server/saved_state
import server/saved_state_disk
import ./access
import ./api_keys
import ./catalog
import ./explanations
import ./intake
import ./libraries
import ./ranges
import ./reports
import ./state { database }

fn add_routes(edit router: http.Router<Text>) {
  api_keys.add_routes(edit router)
  catalog.add_routes(edit router)
  explanations.add_routes(edit router)
  intake.add_routes(edit router)
  libraries.add_routes(edit router)
  ranges.add_routes(edit router)
  reports.add_routes(edit router)
  router.health("/healthz", () => true)
}

pub fn main() {
  system.private_file_modes()
  host = settings.host("HOST") else "127.0.0.1"
  port = settings.port("PORT") else 8080
  admins = config.tokens_from_env("ADMIN_TOKENS")
  http_config = http.Config { max_body: 256 << 10, staff_role: access.admin_rank }

  // Check the settings first, since opening the data may upgrade it, and that can't be undone.
  http_config.validate(host)
  with saved_state.Store = saved_state_disk.open(database) {
    cores.each(config.core_count(port), _ => {
      http.serve(
        host,
        port,
        http_config,
        request => access.sign_in(admins, request),
        http.coded_errors,
        add_routes,
        store: database.upkeep(),
      )
    })
  }
}
