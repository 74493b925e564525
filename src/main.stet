// A service that derives group memberships from the staff roster. NOTES.md lists the rules that
// must always hold, and README.md says how each is checked.
import cores
import settings
import system
import server/config
import server/http
import server/saved_state
import server/saved_state_disk
import ./access
import ./expiries
import ./recording
import ./routes/exceptions
import ./routes/groups
import ./routes/handovers
import ./routes/history
import ./routes/holds
import ./routes/members
import ./routes/roster
import ./state { database }

fn add_routes(edit router: http.Router<Text>) {
  roster.add_routes(edit router)
  groups.add_routes(edit router)
  members.add_routes(edit router)
  handovers.add_routes(edit router)
  holds.add_routes(edit router)
  exceptions.add_routes(edit router)
  history.add_routes(edit router)
  expiries.add_jobs(edit router)
  router.health("/healthz", () => true)
}

pub fn main() {
  system.private_file_modes()  // so that this machine's other users can't read what it saves
  host = settings.host("HOST") else "127.0.0.1"
  port = settings.port("PORT") else 8080
  tokens = access.tokens_from_env()
  http_config = http.Config { max_body: 65_536, logged_params: ["name", "person", "hold"] }

  // A roster is one change, however many groups it touches, so that it's never half applied. Its
  // route's memory is the only limit on its size.
  store_options = saved_state.Options { max_change_bytes: system.no_limit }

  // Check the settings first, since opening the data may upgrade it, and that can't be undone.
  http_config.validate(host)
  with saved_state.Store = saved_state_disk.open(database, store_options) {
    recording.upgrade_older_data()
    cores.each(config.core_count(port), _ => {
      http.serve(
        host,
        port,
        http_config,
        request => tokens.sign_in(request),
        http.coded_errors,
        add_routes,
        store: database.upkeep(),
      )
    })
  }
}
