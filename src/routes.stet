// The server's routes.
import server/backend
import server/http
import ./account
import ./account_mail
import ./assignments
import ./classes
import ./marking
import ./people
import ./redrafts
import ./reminders
import ./reset
import ./results
import ./roster
import ./rubrics
import ./state { database }
import ./unfinished
import ./work

pub fn config() -> http.Config {
  http.Config {
    logged_params: ["id"],  // The log shows each mutation's id, so it mustn't be a secret.
  }
}

// A file's add_routes serves its queries and mutations.
pub fn add(edit router: backend.Router) {
  account.add_routes(edit router)
  assignments.add_routes(edit router)
  classes.add_routes(edit router)
  marking.add_routes(edit router)
  people.add_routes(edit router)
  redrafts.add_routes(edit router)
  reminders.add_routes(edit router)
  reset.add_routes(edit router)
  results.add_routes(edit router)
  roster.add_routes(edit router)
  rubrics.add_routes(edit router)
  unfinished.add_routes(edit router)
  work.add_routes(edit router)
  backend.add_sign_out(edit router, database)
  router.background(() => account_mail.send_codes(database))
  router.background(() => account_mail.send_links(database))
}

// Says who sent each request.
pub fn identify(request: backend.Credentials) -> backend.Identity {
  backend.identify(request, database.members())
}
