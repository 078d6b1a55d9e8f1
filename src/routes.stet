// The server's routes.
import server/backend
import server/http
import server/verbs { Verbs }
import ./account
import ./account_mail
import ./barn
import ./load_sheet
import ./loads
import ./order_book
import ./people
import ./plans
import ./reservations
import ./reset
import ./seasons
import ./state { database }

pub fn config() -> http.Config {
  http.Config {
    logged_params: ["id"],  // The log shows each mutation's id, so it mustn't be a secret.
  }
}

// A file's add_routes serves its queries and mutations.
pub fn add(edit router: backend.Router) {
  account.add_routes(edit router)
  barn.add_routes(edit router)
  loads.add_routes(edit router)
  order_book.add_routes(edit router)
  people.add_routes(edit router)
  plans.add_routes(edit router)
  reservations.add_routes(edit router)
  reset.add_routes(edit router)
  seasons.add_routes(edit router)
  router.read("GET /loads.csv", load_sheet.download_latest)
  router.read("GET /seasons/:number/loads.csv", load_sheet.download_season)
  backend.add_sign_out(edit router, database)
  router.background(() => account_mail.send_codes(database))
  router.background(() => account_mail.send_links(database))
}

// Says who sent each request.
pub fn identify(request: backend.Credentials) -> backend.Identity {
  backend.identify(request, database.members())
}
