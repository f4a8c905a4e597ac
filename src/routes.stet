// The server's routes.
import server/backend
import server/http
import ./account
import ./account_mail
import ./calendar
import ./families
import ./invitations
import ./notices
import ./people
import ./proposals
import ./reset
import ./state { database }
import ./zone_requests

pub fn config() -> http.Config {
  http.Config {
    logged_params: ["family_id"],  // This is no secret, since it lets nobody in.
  }
}

// A file's add_routes serves its queries and mutations.
pub fn add(edit router: backend.Router) {
  account.add_routes(edit router)
  calendar.add_routes(edit router)
  families.add_routes(edit router)
  invitations.add_routes(edit router)
  people.add_routes(edit router)
  proposals.add_routes(edit router)
  reset.add_routes(edit router)
  zone_requests.add_routes(edit router)
  backend.add_sign_out(edit router, database)
  router.background(() => account_mail.send_codes(database))
  router.background(() => account_mail.send_links(database))
  router.background(() => notices.send_all())
}

// Says who sent each request.
pub fn identify(request: backend.Credentials) -> backend.Identity {
  backend.identify(request, database.members())
}
