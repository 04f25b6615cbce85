// The maker's machines.
import server/backend { User }
import ./state { State }

pub data MachineSummary { key id: Text, name: Text, warranty_months: Int }

export query list(_: User, db: State) -> List<MachineSummary> {
  db.machines.all_by(it => it.name).map(row => {
    model = row.value().model
    MachineSummary { id: row.key(), name: model.name, warranty_months: model.warranty_months }
  })
}
