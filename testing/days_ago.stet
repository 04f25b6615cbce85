// Serves the app's own routes on a day that's past, so that a script in test/ can give one dealer
// more claims than a day allows. The built server is then started on the data that this leaves.
import settings
import server/backend
import server/http
import server/saved_state
import ../src/people
import ../src/routes
import ../src/state { database }

type SlowClock { behind: Duration }

SlowClock is Clock {
  fn now(self) -> Moment { Clock.now() - @behind }
  fn monotonic(self) -> MonotonicTime { Clock.monotonic() }
  fn monotonic_micros(self) -> Int { Clock.monotonic_micros() }
}

fn main() {
  days = Env.get("DAYS_AGO")?.to_int() else panic("set DAYS_AGO")
  port = settings.port("PORT") else panic("set PORT")
  with Clock = SlowClock { behind: 24h * days } {
    with saved_state.Store = database.open(state.store_options) {
      people.add_first_admin()
      http.serve(
        "127.0.0.1",
        port,
        routes.config(),
        routes.identify,
        backend.error_response,
        store: database.upkeep(),
        router => routes.add(edit router),
      )
    }
  }
}
