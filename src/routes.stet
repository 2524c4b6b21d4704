// The server's routes.
import server/backend
import server/http
import ./account
import ./account_mail
import ./statements
import ./station
import ./weeks
import ./billing
import ./closing
import ./invoices
import ./log_lists
import ./log_views
import ./logs
import ./on_air
import ./people
import ./prices
import ./reset
import ./review
import ./sponsors
import ./state { database }

// To keep one user from filling the server, add `calls_per_tenant` (`stet doc OVERLOAD`).
pub fn config() -> http.Config {
  http.Config {
    logged_params: ["id"],  // The log shows each mutation's id, so it mustn't be a secret.
  }
}

// A file's add_routes serves its queries and mutations.
pub fn add(edit router: backend.Router) {
  account.add_routes(edit router)
  station.add_routes(edit router)
  billing.add_routes(edit router)
  closing.add_routes(edit router)
  invoices.add_routes(edit router)
  log_lists.add_routes(edit router)
  log_views.add_routes(edit router)
  logs.add_routes(edit router)
  on_air.add_routes(edit router)
  people.add_routes(edit router)
  prices.add_routes(edit router)
  reset.add_routes(edit router)
  review.add_routes(edit router)
  sponsors.add_routes(edit router)
  statements.add_routes(edit router)
  weeks.add_routes(edit router)
  backend.add_sign_out(edit router, database)
  router.background(() => account_mail.send_links(database))
}

// Says who sent each request.
pub fn identify(request: backend.Credentials) -> backend.Identity {
  backend.identify(request, database.members())
}
