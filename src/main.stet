// A service that tells a novelist's new writing from revision, cuts and rearrangement. NOTES.md
// lists the rules that must always hold, and README.md says what checks each of them.

import cores
import settings
import system
import server/auth
import server/config
import server/http
import server/members
import server/saved_state
import ./accounts
import ./editors
import ./manuscripts
import ./reports
import ./saves
import ./state { database, day_time }

fn add_routes(edit router: http.Router<Text>) {
  accounts.add_routes(edit router)
  manuscripts.add_routes(edit router)
  saves.add_routes(edit router)
  reports.add_routes(edit router)
  editors.add_routes(edit router)
  router.health("/healthz", () => true)
}

fn sign_in(request: http.SignInRequest) -> auth.SignIn<Text> {
  members.identify_caller(request, database.members())
}

// HOSTS lists the names that the server answers to, and DATA is the folder for its data.
fn main() {
  system.private_file_modes()  // so that this machine's other users can't read what it saves
  host = settings.host("HOST") else "127.0.0.1"
  port = settings.port("PORT") else 8080

  http_config = http.Config {
    max_body: 65_536,
    time_limit: day_time,  // If a route sets this itself, a burst of its requests gets 429.
    calls_per_tenant: 16,
    logged_params: ["id"],  // The log shows each write's :id, so it mustn't be a secret.
  }

  // A save has the usual 64 MiB for itself, and the rest for keeping what its day began with.
  store_options = saved_state.Options { max_change_bytes: 96 << 20 }

  // Check the settings first, since opening the data may upgrade it, and that can't be undone.
  http_config.validate(host)
  with saved_state.Store = database.open(store_options) {
    // Up to four cores serve requests. They share what's provided above, and each has its own
    // copy of anything that's created inside this call.
    cores.each(config.core_count(port), _ => {
      http.serve(
        host,
        port,
        http_config,
        sign_in,
        http.coded_errors,
        add_routes,
        store: database.upkeep(),
      )
    })
  }
}
