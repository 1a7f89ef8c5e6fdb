// The server's routes.
import server/backend
import server/http
import ./account
import ./account_mail
import ./commendations
import ./directory
import ./passes
import ./people
import ./reading
import ./reminders
import ./reset
import ./state { database }
import ./thanks_mail
import ./totals
import ./waiting

pub fn config() -> http.Config {
  http.Config {
    logged_params: ["id"],  // The log shows each mutation's id, so it mustn't be a secret.
  }
}

// A file's add_routes serves its queries and mutations.
pub fn add(edit router: backend.Router) {
  account.add_routes(edit router)
  commendations.add_routes(edit router)
  directory.add_routes(edit router)
  passes.add_routes(edit router)
  people.add_routes(edit router)
  reading.add_routes(edit router)
  reset.add_routes(edit router)
  totals.add_routes(edit router)
  waiting.add_routes(edit router)
  backend.add_sign_out(edit router, database)
  router.background(() => account_mail.send_links(database))
  router.background(() => thanks_mail.send_queued())
  router.background(() => reminders.queue_when_due())
  router.background(() => reminders.send_queued())
}

// Says who sent each request.
pub fn identify(request: backend.Credentials) -> backend.Identity {
  backend.identify(request, database.members())
}
