// The server's routes.
import server/backend
import server/http
import server/verbs { Verbs }
import ./account
import ./account_mail
import ./adjusting
import ./assessing
import ./background
import ./claim_list
import ./claims
import ./dealers
import ./filing
import ./machines
import ./on_record
import ./payments
import ./people
import ./reset
import ./setup
import ./state { database }

pub fn config() -> http.Config {
  http.Config {
    logged_params: ["id"],  // The log shows each mutation's id, so it mustn't be a secret.
  }
}

// A file's add_routes serves its queries and mutations.
pub fn add(edit router: backend.Router) {
  account.add_routes(edit router)
  adjusting.add_routes(edit router)
  assessing.add_routes(edit router)
  background.add_routes(edit router)
  claim_list.add_routes(edit router)
  claims.add_routes(edit router)
  dealers.add_routes(edit router)
  filing.add_routes(edit router)
  machines.add_routes(edit router)
  on_record.add_routes(edit router)
  payments.add_routes(edit router)
  people.add_routes(edit router)
  reset.add_routes(edit router)
  setup.add_routes(edit router)
  router.read("GET /payments/:month/csv", payments.download)
  backend.add_sign_out(edit router, database)
  router.background(() => account_mail.send_links(database))
}

// Says who sent each request.
pub fn identify(request: backend.Credentials) -> backend.Identity {
  backend.identify(request, database.members())
}
