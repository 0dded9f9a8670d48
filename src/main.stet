// A service that turns a journal's access events into usage reports for libraries and editors.

import cores
import settings
import system
import server/config
import server/http
import server/saved_state
import server/saved_state_disk
import ./access
import ./api_keys
import ./catalog
import ./explanations
import ./intake
import ./libraries
import ./ranges
import ./reports
import ./state { database }

fn add_routes(edit router: http.Router<Text>) {
  api_keys.add_routes(edit router)
  catalog.add_routes(edit router)
  explanations.add_routes(edit router)
  intake.add_routes(edit router)
  libraries.add_routes(edit router)
  ranges.add_routes(edit router)
  reports.add_routes(edit router)
  router.health("/healthz", () => true)
}

pub fn main() {
  system.private_file_modes()
  host = settings.host("HOST") else "127.0.0.1"
  port = settings.port("PORT") else 8080
  admins = config.tokens_from_env("ADMIN_TOKENS")
  http_config = http.Config { max_body: 256 << 10, staff_role: access.admin_rank }

  // Check the settings first, since opening the data may upgrade it, and that can't be undone.
  http_config.validate(host)
  with saved_state.Store = saved_state_disk.open(database) {
    cores.each(config.core_count(port), _ => {
      http.serve(
        host,
        port,
        http_config,
        request => access.sign_in(admins, request),
        http.coded_errors,
        add_routes,
        store: database.upkeep(),
      )
    })
  }
}
