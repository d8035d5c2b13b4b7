// The server's routes.
import server/backend
import server/http
import ./account
import ./account_mail
import ./farm
import ./handovers
import ./inbox
import ./keepers
import ./people
import ./replanting
import ./reset
import ./risk
import ./seasons
import ./seed
import ./seed_back
import ./state { database }
import ./suggestions
import ./varieties
import ./zones

pub fn config() -> http.Config {
  http.Config {
    logged_params: ["id"],  // The log shows each mutation's id, so it mustn't be a secret.
  }
}

// A file's add_routes serves its queries and mutations.
pub fn add(edit router: backend.Router) {
  account.add_routes(edit router)
  farm.add_routes(edit router)
  handovers.add_routes(edit router)
  inbox.add_routes(edit router)
  keepers.add_routes(edit router)
  people.add_routes(edit router)
  replanting.add_routes(edit router)
  reset.add_routes(edit router)
  risk.add_routes(edit router)
  seasons.add_routes(edit router)
  seed.add_routes(edit router)
  seed_back.add_routes(edit router)
  suggestions.add_routes(edit router)
  varieties.add_routes(edit router)
  zones.add_routes(edit router)
  backend.add_sign_out(edit router, database)
  router.background(() => account_mail.send_codes(database))
  router.background(() => account_mail.send_links(database))
}

// Says who sent each request.
pub fn identify(request: backend.Credentials) -> backend.Identity {
  backend.identify(request, database.members())
}
