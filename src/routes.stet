// The server's routes.
import server/backend
import server/http
import ./account
import ./account_mail
import ./answers
import ./bills
import ./board
import ./booking
import ./canceling
import ./helpers
import ./households
import ./housemates
import ./jobs
import ./ledger
import ./our_street
import ./people
import ./proposals
import ./quotes
import ./reset
import ./rounds
import ./settling
import ./state { database }
import ./streets
import ./update_mail
import ./updates
import ./visits

// To keep one user from filling the server, add `calls_per_tenant` (`stet doc OVERLOAD`).
pub fn config() -> http.Config {
  http.Config {
    logged_params: ["id"],  // The log shows each mutation's id, so it mustn't be a secret.
  }
}

// A file's add_routes serves its queries and mutations.
pub fn add(edit router: backend.Router) {
  account.add_routes(edit router)
  answers.add_routes(edit router)
  bills.add_routes(edit router)
  board.add_routes(edit router)
  booking.add_routes(edit router)
  canceling.add_routes(edit router)
  helpers.add_routes(edit router)
  households.add_routes(edit router)
  housemates.add_routes(edit router)
  jobs.add_routes(edit router)
  ledger.add_routes(edit router)
  our_street.add_routes(edit router)
  people.add_routes(edit router)
  proposals.add_routes(edit router)
  quotes.add_routes(edit router)
  reset.add_routes(edit router)
  rounds.add_routes(edit router)
  settling.add_routes(edit router)
  streets.add_routes(edit router)
  updates.add_routes(edit router)
  visits.add_routes(edit router)
  backend.add_sign_out(edit router, database)
  router.background(() => account_mail.send_codes(database))
  router.background(() => account_mail.send_links(database))
  router.background(() => update_mail.send_all())
}

// Says who sent each request.
pub fn identify(request: backend.Credentials) -> backend.Identity {
  backend.identify(request, database.members())
}
