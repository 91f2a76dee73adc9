// The server's routes.
import server/backend
import server/http
import ./account
import ./account_mail
import ./closures
import ./desk
import ./holders
import ./news_mail
import ./people
import ./planning
import ./postings
import ./requests
import ./reset
import ./standing
import ./state { database }
import ./walks

pub fn config() -> http.Config {
  http.Config {
    logged_params: ["id"],  // The log shows each mutation's id, so it mustn't be a secret.
  }
}

// A file's add_routes serves its queries and mutations.
pub fn add(edit router: backend.Router) {
  account.add_routes(edit router)
  closures.add_routes(edit router)
  desk.add_routes(edit router)
  holders.add_routes(edit router)
  people.add_routes(edit router)
  planning.add_routes(edit router)
  postings.add_routes(edit router)
  requests.add_routes(edit router)
  reset.add_routes(edit router)
  standing.add_routes(edit router)
  walks.add_routes(edit router)
  backend.add_sign_out(edit router, database)
  router.background(() => account_mail.send_links(database))
  router.background(() => news_mail.send_notices())
}

// Says who sent each request.
pub fn identify(request: backend.Credentials) -> backend.Identity {
  backend.identify(request, database.members())
}
