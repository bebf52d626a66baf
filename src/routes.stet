// The server's routes.
import server/backend
import server/http
import ./account
import ./account_mail
import ./board
import ./bookings
import ./cases
import ./closing
import ./diary
import ./directory
import ./history
import ./office
import ./people
import ./reset
import ./slots
import ./state { database }
import ./trades
import ./weather

// To keep one user from filling the server, add `calls_per_tenant` (`stet doc OVERLOAD`).
pub fn config() -> http.Config {
  http.Config {
    logged_params: ["id"],  // The log shows each mutation's id, so it mustn't be a secret.
  }
}

// A file's add_routes serves its queries and mutations.
pub fn add(edit router: backend.Router) {
  account.add_routes(edit router)
  board.add_routes(edit router)
  bookings.add_routes(edit router)
  cases.add_routes(edit router)
  closing.add_routes(edit router)
  diary.add_routes(edit router)
  directory.add_routes(edit router)
  history.add_routes(edit router)
  office.add_routes(edit router)
  people.add_routes(edit router)
  reset.add_routes(edit router)
  slots.add_routes(edit router)
  trades.add_routes(edit router)
  weather.add_routes(edit router)
  backend.add_sign_out(edit router, database)
  router.background(() => account_mail.send_links(database))
}

// Says who sent each request.
pub fn identify(request: backend.Credentials) -> backend.Identity {
  backend.identify(request, database.members())
}
