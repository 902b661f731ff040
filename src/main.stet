// A service that draws which villages start receiving a stipend in which wave. NOTES.md lists the
// rules that always hold.
import cores
import settings
import system
import server/auth
import server/config
import server/http
import server/members
import server/private_rows
import server/saved_state
import ./access
import ./accounts
import ./lotteries
import ./officers
import ./privacy
import ./profiles
import ./reset { Reset }
import ./results
import ./state { coordinator_role, database }
import ./village_list

// A stored profile is opened only for its author, or once its lottery's seed is revealed. That
// takes this claim and those of the functions that it names.
claim never uses private_rows.read_as except [
  access.open_as_author,
  access.open_in_public,
  access.has_true_seal,
]

// An index is the only other way to look inside one.
claim never uses private_rows.Private.read_for_index

fn add_routes(edit router: http.Router<Text>) {
  accounts.add_routes(edit router)
  lotteries.add_routes(edit router)
  officers.add_routes(edit router)
  village_list.add_routes(edit router)
  profiles.add_routes(edit router)
  results.add_routes(edit router)
  router.health("/healthz", () => true)
}

fn sign_in(request: http.SignInRequest) -> auth.SignIn<Text> {
  members.identify_caller(request, database.members())
}

fn main() {
  system.private_file_modes()  // so that this machine's other users can't read what it saves
  host = settings.host("HOST") else "127.0.0.1"
  port = settings.port("PORT") else 8080

  http_config = http.Config {
    max_body: 65_536,
    logged_params: ["id", "county", "code", "name"],
    staff_role: coordinator_role,
  }

  // Check the settings first, since opening the data may upgrade it, and that can't be undone.
  http_config.validate(host)
  wanted_reset = Reset.from_settings()
  with saved_state.Store = database.open() {
    if wanted_reset is some(wanted) {
      wanted.apply()
    } else {
      members.add_admin_from_env(
        "COORDINATOR_NAME",
        "COORDINATOR_PASSWORD",
        database,
        coordinator_role,
      )
    }

    cores.each(config.core_count(port), _ => {
      http.serve(
        host,
        port,
        http_config,
        sign_in,
        http.coded_errors,
        add_routes,
        store: database.upkeep(),
      )
    })
  }
}
