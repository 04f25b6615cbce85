// The firms that repair machines, and what each is paid for an hour.
import calls { Edit }
import fields
import server/backend { Staff }
import ../share/dealer { DealerDetails, DealerCode }
import ./state { Dealer, State }

pub data ListedDealer { key code: Text, details: DealerDetails }

pub ListedDealer is fields.Fields

export query list(_: Staff, db: State) -> List<ListedDealer> {
  db.dealers.all().map(row => ListedDealer { code: row.key(), details: row.value().details })
}

export mutation add(_: Staff, edit db: State, code: DealerCode, details: DealerDetails) {
  capitals = code.upper_ascii()
  if db.dealers.get(capitals) is some(other) {
    fail calls.invalid("{other.details.name} already has that code.", field: "code")
  }

  db.dealers.insert(capitals, Dealer { details })
}

export mutation update(
  _: Staff,
  edit db: State,
  code: Text,
  change: Edit<DealerDetails>,
) -> DealerDetails {
  details = change.over(db.dealer(code))
  db.dealers.put(code, Dealer { details })
  details
}
