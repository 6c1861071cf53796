// The server's routes.
import server/backend
import server/http
import ./account
import ./account_mail
import ./breaks
import ./contest
import ./dancers
import ./entries
import ./moves
import ./pasted_roster
import ./people
import ./replacements
import ./reset
import ./results
import ./routines
import ./running_order
import ./scoring
import ./state { database }

// To keep one user from filling the server, add `calls_per_tenant` (`stet doc OVERLOAD`).
pub fn config() -> http.Config {
  http.Config {
    logged_params: ["id"],  // The log shows each mutation's id, so it mustn't be a secret.
  }
}

// A file's add_routes serves its queries and mutations.
pub fn add(edit router: backend.Router) {
  account.add_routes(edit router)
  breaks.add_routes(edit router)
  contest.add_routes(edit router)
  dancers.add_routes(edit router)
  entries.add_routes(edit router)
  moves.add_routes(edit router)
  pasted_roster.add_routes(edit router)
  people.add_routes(edit router)
  replacements.add_routes(edit router)
  reset.add_routes(edit router)
  results.add_routes(edit router)
  routines.add_routes(edit router)
  running_order.add_routes(edit router)
  scoring.add_routes(edit router)
  backend.add_sign_out(edit router, database)
  router.background(() => account_mail.send_codes(database))
  router.background(() => account_mail.send_links(database))
}

// Says who sent each request.
pub fn identify(request: backend.Credentials) -> backend.Identity {
  backend.identify(request, database.members())
}
