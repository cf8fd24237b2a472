// The server's routes.
import server/backend
import server/http
import ./account
import ./account_mail
import ./answers
import ./asking
import ./bench
import ./blocks
import ./capacity
import ./finished
import ./jobs
import ./notices
import ./orders
import ./parts
import ./people
import ./queue
import ./requests
import ./reset
import ./review
import ./state { database }

// To keep one user from filling the server, add `calls_per_tenant` (`stet doc OVERLOAD`).
pub fn config() -> http.Config {
  http.Config {
    logged_params: ["id", "number"],  // The log shows these, so they mustn't be secrets.
  }
}

// A file's add_routes serves its queries and mutations.
pub fn add(edit router: backend.Router) {
  account.add_routes(edit router)
  answers.add_routes(edit router)
  asking.add_routes(edit router)
  bench.add_routes(edit router)
  blocks.add_routes(edit router)
  capacity.add_routes(edit router)
  finished.add_routes(edit router)
  jobs.add_routes(edit router)
  orders.add_routes(edit router)
  parts.add_routes(edit router)
  people.add_routes(edit router)
  queue.add_routes(edit router)
  requests.add_routes(edit router)
  reset.add_routes(edit router)
  backend.add_sign_out(edit router, database)
  router.background(() => review.each_midnight())
  router.background(() => notices.send_all())
  router.background(() => account_mail.send_codes(database))
  router.background(() => account_mail.send_links(database))
}

// Says who sent each request.
pub fn identify(request: backend.Credentials) -> backend.Identity {
  backend.identify(request, database.members())
}
