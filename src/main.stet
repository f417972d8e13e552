// A service that investigates missing parcels. NOTES.md lists the rules that must always hold, and
// README.md says what checks each of them.

import cores
import settings
import system
import server/auth
import server/config
import server/http
import server/members
import server/saved_state
import ./accounts
import ./answers
import ./cases
import ./companion_lists
import ./decisions
import ./depots
import ./links
import ./marking
import ./privacy
import ./retracing
import ./scanning
import ./state { admin_role, database }

fn add_routes_and_jobs(edit router: http.Router<Text>) {
  accounts.add_routes(edit router)
  depots.add_routes(edit router)
  scanning.add_routes(edit router)
  companion_lists.add_routes(edit router)
  cases.add_routes(edit router)
  answers.add_routes(edit router)
  links.add_routes(edit router)
  decisions.add_routes(edit router)
  router.health("/healthz", () => true)
  retracing.add_jobs(edit router)
}

fn sign_in(request: http.SignInRequest) -> auth.SignIn<Text> {
  members.identify_caller(request, database.members())
}

pub fn main() {
  system.private_file_modes()  // so that this machine's other users can't read what it saves
  host = settings.host("HOST") else "127.0.0.1"
  port = settings.port("PORT") else 8080
  http_config = http.Config { max_body: 65_536, staff_role: admin_role, logged_params: ["id"] }

  // Check the settings first, since opening the data may upgrade it, and that can't be undone.
  http_config.validate(host)
  with saved_state.Store = database.open() {
    accounts.add_admin()

    // The server can run without this, since each decision traces its case first.
    marking.mark_outdated_cases() catch e { Log.line("saved cases wait for the next start: {e}") }
    cores.each(config.core_count(port), _ => {
      http.serve(
        host,
        port,
        http_config,
        sign_in,
        http.coded_errors,
        add_routes_and_jobs,
        store: database.upkeep(),
      )
    })
  }
}
