// The server's routes.
import server/backend
import server/http
import ./abandoning
import ./account
import ./account_mail
import ./board
import ./catalog
import ./closing
import ./departments
import ./history
import ./ledger
import ./merging
import ./moves
import ./outlook
import ./people
import ./pledges
import ./pricing
import ./queue
import ./requests
import ./reset
import ./schedule
import ./state { database }
import ./withdrawals

// To keep one user from filling the server, add `calls_per_tenant` (`stet doc OVERLOAD`).
pub fn config() -> http.Config {
  http.Config {
    logged_params: ["id"],  // The log shows each mutation's id, so it mustn't be a secret.
  }
}

// A file's add_routes serves its queries and mutations.
pub fn add(edit router: backend.Router) {
  abandoning.add_routes(edit router)
  account.add_routes(edit router)
  board.add_routes(edit router)
  catalog.add_routes(edit router)
  closing.add_routes(edit router)
  departments.add_routes(edit router)
  history.add_routes(edit router)
  ledger.add_routes(edit router)
  merging.add_routes(edit router)
  moves.add_routes(edit router)
  outlook.add_routes(edit router)
  people.add_routes(edit router)
  pledges.add_routes(edit router)
  pricing.add_routes(edit router)
  queue.add_routes(edit router)
  requests.add_routes(edit router)
  reset.add_routes(edit router)
  schedule.add_routes(edit router)
  withdrawals.add_routes(edit router)
  backend.add_sign_out(edit router, database)
  router.background(() => account_mail.send_links(database))
}

// Says who sent each request.
pub fn identify(request: backend.Credentials) -> backend.Identity {
  backend.identify(request, database.members())
}
