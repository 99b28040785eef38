// The server's routes.
import server/backend
import server/http
import ./account
import ./account_mail
import ./comments
import ./deciding
import ./drafts
import ./gallery
import ./people
import ./publishing
import ./reading
import ./reports
import ./reset
import ./solving
import ./state { database }
import ./threads

// To keep one user from filling the server, add `calls_per_tenant`.
pub fn config() -> http.Config {
  http.Config {
    logged_params: ["id"],  // The log shows each mutation's id, so it mustn't be a secret.
  }
}

// A file's add_routes serves its queries and mutations.
pub fn add(edit router: backend.Router) {
  account.add_routes(edit router)
  comments.add_routes(edit router)
  deciding.add_routes(edit router)
  drafts.add_routes(edit router)
  gallery.add_routes(edit router)
  people.add_routes(edit router)
  publishing.add_routes(edit router)
  reading.add_routes(edit router)
  reports.add_routes(edit router)
  reset.add_routes(edit router)
  solving.add_routes(edit router)
  threads.add_routes(edit router)
  backend.add_sign_out(edit router, database)
  router.background(() => account_mail.send_codes(database))
  router.background(() => account_mail.send_links(database))
}

// Says who sent each request.
pub fn identify(request: backend.Credentials) -> backend.Identity {
  backend.identify(request, database.members())
}
