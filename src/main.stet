// A service that takes braille textbooks through automatic comparison, touch proofreading and
// teacher approval. NOTES.md lists what must always hold, and README.md says what checks it.

import cores
import error
import settings
import system
import server/auth
import server/config
import server/http
import server/members
import server/saved_state
import ./duties { coordinator_role }
import ./routes/accounts
import ./routes/books
import ./routes/chapters
import ./routes/corrections
import ./routes/decisions
import ./routes/embossing
import ./routes/pages
import ./routes/people
import ./routes/recheck
import ./routes/tables
import ./state { database }

fn add_routes(edit router: http.Router<Text>) {
  accounts.add_routes(edit router)
  people.add_routes(edit router)
  tables.add_routes(edit router)
  books.add_routes(edit router)
  pages.add_routes(edit router)
  decisions.add_routes(edit router)
  chapters.add_routes(edit router)
  corrections.add_routes(edit router)
  embossing.add_routes(edit router)
  recheck.add_routes(edit router)
  router.health("/healthz", () => true)
}

fn sign_in(request: http.SignInRequest) -> auth.SignIn<Text> {
  members.identify_caller(request, database.members())
}

// server/members has no sentence for "outranked".
fn refuse(request: http.Request, failure: error.Error) -> http.Response {
  if failure.client_code() != "outranked" { return http.coded_errors(request, failure) }
  worded = error.forbidden(
    "Only a later coordinator may do that to a coordinator's account.",
    code: "outranked",
  )
  http.coded_errors(request, worded)
}

// Staff can manage only the accounts of a lower role, so each coordinator's is above all before it.
fn next_coordinator_role() -> Int {
  highest = database.members().list().items.map(member => member.role).max()
  if highest is some(role) { role + 1 } else { coordinator_role }
}

pub fn main() {
  system.private_file_modes()  // so that this machine's other users can't read what it saves
  host = settings.host("HOST") else "127.0.0.1"
  port = settings.port("PORT") else 8080
  http_config = http.Config {
    max_body: 65_536,
    staff_role: coordinator_role,
    logged_params: ["id", "name", "number"],
  }

  // Check the settings first, since opening the data may upgrade it, and that can't be undone.
  http_config.validate(host)
  with saved_state.Store = database.open() {
    members.add_admin_from_env(
      "COORDINATOR_NAME",
      "COORDINATOR_PASSWORD",
      database,
      next_coordinator_role(),
    )
    cores.each(config.core_count(port), _ => {
      http.serve(host, port, http_config, sign_in, refuse, add_routes, store: database.upkeep())
    })
  }
}
