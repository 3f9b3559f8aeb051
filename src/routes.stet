// The server's routes.
import server/backend
import server/http
import ./absences
import ./account
import ./account_mail
import ./berths
import ./corrections
import ./credit_rows
import ./harbor
import ./holder_statements
import ./ledger
import ./payments
import ./people
import ./reset
import ./returns
import ./sample
import ./state { database }
import ./stays

// To keep one user from filling the server, add `calls_per_tenant` (`stet doc OVERLOAD`).
pub fn config() -> http.Config {
  http.Config {
    logged_params: ["id"],  // The log shows each mutation's id, so it mustn't be a secret.
  }
}

// A file's add_routes serves its queries and mutations.
pub fn add(edit router: backend.Router) {
  absences.add_routes(edit router)
  account.add_routes(edit router)
  berths.add_routes(edit router)
  corrections.add_routes(edit router)
  credit_rows.add_routes(edit router)
  harbor.add_routes(edit router)
  holder_statements.add_routes(edit router)
  ledger.add_routes(edit router)
  payments.add_routes(edit router)
  people.add_routes(edit router)
  reset.add_routes(edit router)
  returns.add_routes(edit router)
  sample.add_routes(edit router)
  stays.add_routes(edit router)
  backend.add_sign_out(edit router, database)
  router.background(() => account_mail.send_codes(database))
  router.background(() => account_mail.send_links(database))
}

// Says who sent each request.
pub fn identify(request: backend.Credentials) -> backend.Identity {
  backend.identify(request, database.members())
}
