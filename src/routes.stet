// The server's routes.
import server/backend
import server/http
import ./academy
import ./account
import ./account_mail
import ./appointments
import ./call_backs
import ./candidates
import ./checks
import ./classes
import ./corrections
import ./history
import ./imports
import ./passes
import ./people
import ./reset
import ./state { database }

pub fn config() -> http.Config {
  http.Config {
    logged_params: ["id"],  // The log shows each mutation's id, so it mustn't be a secret.
  }
}

// An import sends a file of 2 MB as JSON, with all that its preview showed.
const import_options = http.Options { max_body: 10 << 20 }

// A file's add_routes serves its queries and mutations.
pub fn add(edit router: backend.Router) {
  academy.add_routes(edit router)
  account.add_routes(edit router)
  appointments.add_routes(edit router)
  call_backs.add_routes(edit router)
  candidates.add_routes(edit router)
  checks.add_routes(edit router)
  classes.add_routes(edit router)
  corrections.add_routes(edit router)
  history.add_routes(edit router)
  router.with(import_options, group => imports.add_routes(edit group))
  passes.add_routes(edit router)
  people.add_routes(edit router)
  reset.add_routes(edit router)
  backend.add_sign_out(edit router, database)
  router.background(() => account_mail.send_links(database))
}

// Says who sent each request.
pub fn identify(request: backend.Credentials) -> backend.Identity {
  backend.identify(request, database.members())
}
