// The server's routes.
import server/backend
import server/http
import server/verbs { Verbs }
import ./account
import ./account_mail
import ./board
import ./decisions
import ./listings
import ./marks
import ./notices
import ./oil_fields
import ./people
import ./photos
import ./reset
import ./responses
import ./savings
import ./sent
import ./state { database }
import ./yard

// To keep one user from filling the server, add `calls_per_tenant` (`stet doc OVERLOAD`).
pub fn config() -> http.Config {
  http.Config {
    logged_params: ["id"],  // The log shows each mutation's id, so it mustn't be a secret.
  }
}

// A file's add_routes serves its queries and mutations.
pub fn add(edit router: backend.Router) {
  account.add_routes(edit router)
  board.add_routes(edit router)
  decisions.add_routes(edit router)
  listings.add_routes(edit router)
  marks.add_routes(edit router)
  oil_fields.add_routes(edit router)
  people.add_routes(edit router)
  photos.add_routes(edit router)
  reset.add_routes(edit router)
  responses.add_routes(edit router)
  savings.add_routes(edit router)
  sent.add_routes(edit router)
  yard.add_routes(edit router)
  router.read("GET /savings.csv", savings.download)
  router.stream("GET /photos/:id/:photo_id", photos.send)
  backend.add_sign_out(edit router, database)
  router.background(() => account_mail.send_codes(database))
  router.background(() => account_mail.send_links(database))
  router.background(() => notices.send_all())
}

// Says who sent each request.
pub fn identify(request: backend.Credentials) -> backend.Identity {
  backend.identify(request, database.members())
}
