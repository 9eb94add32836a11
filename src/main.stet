// A service that brings a bank's supplier reviews due, according to what depends on each supplier.
// NOTES.md lists what must always hold, and README.md says what makes sure of each of those.

import cores
import settings
import system
import server/auth
import server/config
import server/http
import server/members
import server/saved_state
import ./access { Role }
import ./accounts
import ./audit_gaps
import ./deadlines
import ./exposure_routes
import ./firms
import ./links
import ./risk_log
import ./schedule
import ./services
import ./state { database }

// Saving one chain for every firm takes up to 9 MB. This has room for the 50 each that README.md
// allows, along with 20,000 new exposures.
const max_change_bytes = 512 << 20

fn add_routes(edit router: http.Router<Text>) {
  accounts.add_routes(edit router)
  firms.add_routes(edit router)

  // One service, link or entry can rewrite every firm's standing, all in one change.
  router.with(http.Options { memory: 4 * max_change_bytes }, group => {
    services.add_routes(edit group)
    links.add_routes(edit group)
    risk_log.add_routes(edit group)
  })

  deadlines.add_routes(edit router)
  exposure_routes.add_routes(edit router)
  audit_gaps.add_routes(edit router)
  router.health("/healthz", () => true)
}

fn sign_in(request: http.SignInRequest) -> auth.SignIn<Text> {
  members.identify_caller(request, database.members())
}

// HOSTS lists the names that the server answers to, and DATA is the folder for its data.
// ADMIN_NAME and ADMIN_PASSWORD add the first admin.
pub fn main() {
  system.private_file_modes()  // so that this machine's other users can't read what it saves
  host = settings.host("HOST") else "127.0.0.1"
  port = settings.port("PORT") else 8080

  http_config = http.Config {
    max_body: 65_536,
    staff_role: Role.admin.number,
    logged_params: ["id", "firm", "entry"],

    // Any write, even a login, may be left to rewrite much of the journal after a large one.
    cpu: 20s,
  }

  store_options = saved_state.Options { max_change_bytes }

  // Check the settings first, since opening the data may upgrade it, and that can't be undone.
  http_config.validate(host)
  with saved_state.Store = database.open(store_options) {
    members.add_admin_from_env("ADMIN_NAME", "ADMIN_PASSWORD", database, Role.admin.number)
    schedule.catch_up()
    cores.each(config.core_count(port), _ => {
      http.serve(
        host,
        port,
        http_config,
        sign_in,
        http.coded_errors,
        add_routes,
        store: database.upkeep(),
      )
    })
  }
}
