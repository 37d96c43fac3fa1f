// A service that works out how much sunlight a proposed building would take from shared gardens,
// and takes the design through comment and review. NOTES.md lists the rules that must always hold.

import cores
import settings
import system
import server/auth
import server/config
import server/http
import server/members
import server/saved_state
import ./accounts
import ./comment_routes
import ./district_routes
import ./project_routes
import ./review_routes
import ./shadow
import ./state { database, office_role }
import ./study_routes
import ./terms
import ./turns

// Shadows can take seconds of work, so no route looks for one without waiting for a turn.
claim before shadow.may_shade(_, _, _) inside turns.read { true }

fn add_routes(edit router: http.Router<Text>) {
  accounts.add_routes(edit router)
  district_routes.add_routes(edit router)
  study_routes.add_routes(edit router)
  project_routes.add_routes(edit router)
  comment_routes.add_routes(edit router)
  review_routes.add_routes(edit router)
  router.health("/healthz", () => true)
}

fn sign_in(request: http.SignInRequest) -> auth.SignIn<Text> {
  members.identify_caller(request, database.members())
}

fn main() {
  system.private_file_modes()  // so that this machine's other users can't read what it saves
  host = settings.host("HOST") else "127.0.0.1"
  port = settings.port("PORT") else 8080
  http_config = http.Config { max_body: 131_072, staff_role: office_role, logged_params: ["id"] }

  // Check the settings first, since opening the data may upgrade it, and that can't be undone.
  http_config.validate(host)
  office_terms = terms.from_settings()
  with settings.Given = settings.give(office_terms), saved_state.Store = database.open() {
    accounts.install_office()
    cores.each(config.core_count(port), _ => {
      http.serve(
        host,
        port,
        http_config,
        sign_in,
        http.coded_errors,
        add_routes,
        store: database.upkeep(),
      )
    })
  }
}
