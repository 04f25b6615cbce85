// The maker's machines.
import server/backend { User }
import ./access
import ./state { State }

pub data MachineSummary { key id: Text, name: Text, warranty_months: Int }

export query list(user: User, db: State) -> List<MachineSummary> {
  access.machines(db, user).map(((id, saved)) => MachineSummary {
    id,
    name: saved.model.name,
    warranty_months: saved.model.warranty_months,
  })
}
