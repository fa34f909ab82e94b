// The server's routes.
import server/backend
import server/http
import ./account
import ./account_mail
import ./calculators
import ./case_download
import ./cases
import ./checks
import ./corrections
import ./download
import ./installed
import ./journal
import ./loads
import ./official
import ./people
import ./previews
import ./rates
import ./reports
import ./reset
import ./reviews
import ./state { database }

pub fn config() -> http.Config {
  http.Config {
    logged_params: ["id"],  // The log shows each mutation's id, so it mustn't be a secret.
  }
}

// A file's add_routes serves its queries and mutations.
pub fn add(edit router: backend.Router) {
  account.add_routes(edit router)
  calculators.add_routes(edit router)
  cases.add_routes(edit router)
  checks.add_routes(edit router)
  corrections.add_routes(edit router)
  installed.add_routes(edit router)
  journal.add_routes(edit router)
  official.add_routes(edit router)
  people.add_routes(edit router)
  rates.add_routes(edit router)
  reports.add_routes(edit router)
  reset.add_routes(edit router)
  reviews.add_routes(edit router)

  // The download keeps a view of the store, so a slow reader can't have it for ever.
  router.with(http.Options { time_limit: 10m }, group => case_download.add_route(edit group))
  download.add_route(edit router)

  // These are sent a whole file of cases.
  router.with(http.Options { max_body: 8_000_000 }, group => {
    loads.add_routes(edit group)
    previews.add_routes(edit group)
  })

  backend.add_sign_out(edit router, database)
  router.background(() => account_mail.send_links(database))
}

// Says who sent each request.
pub fn identify(request: backend.Credentials) -> backend.Identity {
  backend.identify(request, database.members())
}
