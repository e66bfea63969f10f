// The server's routes.
import server/backend
import server/http
import ./account
import ./account_mail
import ./corrections
import ./declines
import ./filings
import ./jobs
import ./letters
import ./lots
import ./notices
import ./overview
import ./people
import ./properties
import ./requests
import ./reset
import ./state { database }
import ./transfers

pub fn config() -> http.Config {
  http.Config {
    logged_params: ["id"],  // The log shows each mutation's id, so it mustn't be a secret.
  }
}

// A file's add_routes serves its queries and mutations.
pub fn add(edit router: backend.Router) {
  account.add_routes(edit router)
  corrections.add_routes(edit router)
  declines.add_routes(edit router)
  filings.add_routes(edit router)
  jobs.add_routes(edit router)
  letters.add_routes(edit router)
  lots.add_routes(edit router)
  overview.add_routes(edit router)
  people.add_routes(edit router)
  properties.add_routes(edit router)
  requests.add_routes(edit router)
  reset.add_routes(edit router)
  transfers.add_routes(edit router)
  backend.add_sign_out(edit router, database)
  router.background(() => account_mail.send_codes(database))
  router.background(() => account_mail.send_links(database))
  notices.add_workers(edit router)
}

// Says who sent each request.
pub fn identify(request: backend.Credentials) -> backend.Identity {
  backend.identify(request, database.members())
}
