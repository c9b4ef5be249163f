// A service that infers a learner's skills from their attempts at exercises, and recommends the
// next one. NOTES.md lists the rules that must always hold.

import cores
import settings
import system
import tzdata
import zone { Zone }
import server/auth
import server/config
import server/http
import server/members
import server/saved_state
import ./access { Role }
import ./accounts
import ./admins
import ./attempt_routes
import ./class_routes
import ./curriculum_routes
import ./progress_routes
import ./state { database }
import ./teaching_routes

fn add_routes(edit router: http.Router<Text>) {
  accounts.add_routes(edit router)
  curriculum_routes.add_routes(edit router)
  attempt_routes.add_routes(edit router)
  progress_routes.add_routes(edit router)
  class_routes.add_routes(edit router)
  teaching_routes.add_routes(edit router)
  router.health("/healthz", () => true)
}

fn sign_in(request: http.SignInRequest) -> auth.SignIn<Text> {
  members.identify_caller(request, database.members())
}

// HOSTS lists the names that the server answers to, and DATA is the folder for its data.
fn main() {
  system.private_file_modes()  // so that this machine's other users can't read what it saves
  host = settings.host("HOST") else "127.0.0.1"
  port = settings.port("PORT") else 8080
  school_zone = settings.parsed("TIME_ZONE", tzdata.load, "an IANA name, such as Australia/Sydney")
    else Zone.new_utc()

  http_config = http.Config {
    max_body: 65_536,
    staff_role: Role.admin.rank,
    logged_params: ["id"],  // The log shows each write's :id, so it mustn't be a secret.
  }

  store_options = saved_state.Options {
    members: members.Options { max_sessions_per_member: accounts.max_tokens },
  }

  // Check the settings first, since opening the data may upgrade it, and that can't be undone.
  http_config.validate(host)
  with saved_state.Store = database.open(store_options),
      settings.Given = settings.give(school_zone) {
    admins.apply_settings()
    cores.each(config.core_count(port), _ => {
      http.serve(
        host,
        port,
        http_config,
        sign_in,
        http.coded_errors,
        add_routes,
        store: database.upkeep(),
      )
    })
  }
}
