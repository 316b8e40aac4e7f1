// A service that checks a workshop's mosaic patterns, and publishes those whose pieces fit.
// NOTES.md lists the rules that must always hold, and README.md says what makes sure of each.

import cores
import settings
import system
import server/auth
import server/config
import server/http
import server/members
import server/saved_state
import ./accounts
import ./approvals
import ./catalog
import ./patterns
import ./state { database, Role }
import ./substitutions
import ./tolerance
import ./workshop

fn add_routes(edit router: http.Router<Text>) {
  accounts.add_routes(edit router)
  workshop.add_routes(edit router)
  patterns.add_routes(edit router)
  approvals.add_routes(edit router)
  tolerance.add_routes(edit router)
  substitutions.add_routes(edit router)
  catalog.add_routes(edit router)
  router.health("/healthz", () => true)
}

fn sign_in(request: http.SignInRequest) -> auth.SignIn<Text> {
  members.identify_caller(request, database.members())
}

fn main() {
  system.private_file_modes()  // so that this machine's other users can't read what it saves
  host = settings.host("HOST") else "127.0.0.1"
  port = settings.port("PORT") else 8080
  http_config = http.Config {
    max_body: 65_536,
    max_kept_response: 4 << 20,  // A retirement's reply may list 10,000 versions, in over 2 MB.
    staff_role: Int(Role.master),
  }

  // Check the settings first, since opening the data may upgrade it, and that can't be undone.
  http_config.validate(host)
  with saved_state.Store = database.open() {
    members.add_admin_from_env("MASTER_NAME", "MASTER_PASSWORD", database, role: Int(Role.master))
    cores.each(config.core_count(port), _ => {
      http.serve(
        host,
        port,
        http_config,
        sign_in,
        http.coded_errors,
        add_routes,
        store: database.upkeep(),
      )
    })
  }
}
