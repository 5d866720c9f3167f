// The server's routes.
import server/backend
import server/http
import server/verbs { Verbs }
import ./account
import ./account_mail
import ./answers
import ./asking as requests
import ./brides
import ./cuts
import ./gallery
import ./gowns
import ./hold
import ./invitations
import ./notices
import ./people
import ./photos
import ./places
import ./removal
import ./reset
import ./state { database }
import ./wedding
import ./workroom

// To keep one user from filling the server, add `calls_per_tenant` (`stet doc OVERLOAD`).
pub fn config() -> http.Config {
  http.Config {
    logged_params: ["id"],  // The log shows each mutation's id, so it mustn't be a secret.
  }
}

// A file's add_routes serves its queries and mutations.
pub fn add(edit router: backend.Router) {
  account.add_routes(edit router)
  gallery.add_routes(edit router)
  gowns.add_routes(edit router)
  people.add_routes(edit router)
  reset.add_routes(edit router)
  wedding.add_routes(edit router)
  removal.add_routes(edit router)
  invitations.add_routes(edit router)
  cuts.add_routes(edit router)
  hold.add_routes(edit router)
  workroom.add_routes(edit router)
  places.add_routes(edit router)
  requests.add_routes(edit router)
  answers.add_routes(edit router)
  brides.add_routes(edit router)
  photos.add_routes(edit router)
  router.stream("GET /photos/:id", photos.send)
  backend.add_sign_out(edit router, database)
  router.background(() => account_mail.send_codes(database))
  router.background(() => account_mail.send_links(database))
  router.background(() => notices.send_all())
}

// Says who sent each request.
pub fn identify(request: backend.Credentials) -> backend.Identity {
  backend.identify(request, database.members())
}
