// The firms that repair machines, and what each is paid for an hour.
import calls { Edit }
import fields
import unicode { name_key }
import server/backend { Staff }
import ../share/dealer { DealerDetails, DealerCode }
import ./state { Dealer, State }

pub data ListedDealer { key code: Text, details: DealerDetails }

pub ListedDealer is fields.Fields

export query list(_: Staff, db: State) -> List<ListedDealer> {
  db.dealers.all().map(row => ListedDealer { code: row.key(), details: row.value().details })
}

export mutation add(_: Staff, edit db: State, code: DealerCode, details: DealerDetails) {
  capitals = code.upper_ascii()
  if db.dealers.get(capitals) is some(other) {
    fail calls.invalid("{other.details.name} already has that code.", field: "code")
  }

  check_name_is_free(db, details.name)
  db.dealers.insert(capitals, Dealer { details })
}

export mutation update(
  _: Staff,
  edit db: State,
  code: Text,
  change: Edit<DealerDetails>,
) -> DealerDetails {
  saved = db.dealer(code)
  details = change.over(saved)
  if name_key(details.name) != name_key(saved.name) { check_name_is_free(db, details.name) }
  db.dealers.put(code, Dealer { details })
  details
}

fn check_name_is_free(db: State, name: Str) {
  if db.dealers_named(name).first() is some(other) {
    fail calls.invalid(
      "{other} already has that name. Add the town, or something else that tells them apart.",
      field: "name",
    )
  }
}
