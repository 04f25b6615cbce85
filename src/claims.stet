// One claim, as its dealer or an assessor is shown it.
import server/backend { User }
import ../share/machine { Model }
import ../share/ruling { Status }
import ../share/statement { Statement }
import ../share/visit { Visit }
import ./access
import ./state { State }

pub data ShownClaim {
  id: Text,
  dealer: Text,
  model: Model,
  visit: Visit,
  status: Status,
  statement: Statement,
}

export query one(user: User, db: State, id: Text) -> ShownClaim {
  viewer = access.viewer(db, user)
  found = viewer.find_claim(db, id)
  saved = found.saved
  ShownClaim {
    id,
    dealer: db.dealer(found.dealer_code).name,
    model: saved.terms.model,
    visit: saved.visit,
    status: saved.status,
    statement: Statement(
      saved.terms.steps, saved.visit.replaced, saved.rulings, saved.terms.hourly_rate,
    ),
  }
}
