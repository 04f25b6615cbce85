// What the maker owes for each month: the claims and adjustments that were settled in it, by
// dealer. A total may be negative.
import csv
import error
import fields
import time { Date, YearMonth }
import server/backend { Now, User }
import server/http
import server/sheets
import ../share/payment { Amounts }
import ../share/values { Euros }
import ./access { FoundClaim, Viewer }
import ./state { database, opened, State }

pub data PaymentRow {
  key id: Text,
  is_adjustment: Bool,
  dealer_code: Text,
  customer: Text,
  settled_on: Date,
  minutes: Int,
  for_parts: Euros,
  for_labor: Euros,
  total: Euros,
}

pub PaymentRow is fields.Fields

pub data DealerPayment { key code: Text, name: Text, rows: List<PaymentRow>, total: Euros }
pub data MonthsPayments { month: YearMonth, dealers: List<DealerPayment> }

// With no month, this gives the current one.
export query of_month(user: User, db: State, now: Now, month: YearMonth?) -> MonthsPayments {
  claim if succeeds {
    result.month == (month else time.date(now).year_month())
      and are_payments_for(db, user, result.month, result.dealers)
  }

  chosen = month else time.date(now).year_month()
  MonthsPayments { month: chosen, dealers: by_dealer(db, user, chosen) }
}

// Each dealer is listed once, with rows that are right. A claim has a row just if it's payable in
// the month, and this person may see it. `State.invariants` keeps `has_status_of_history` true.
spec fn are_payments_for(
  db: State,
  user: User,
  month: YearMonth,
  dealers: [DealerPayment],
) -> Bool {
  are_right = every dealer in dealers {
    dealer.is_right(db) and access.may_see(db, user, dealer.code)
  }

  are_right and dealers.all_distinct(dealer => dealer.code) and every id: Text {
    if db.claims.row(id) is some(stored) and opened(stored).has_status_of_history() {
      dealers.any(dealer => dealer.rows.any(row => row.id == id))
        == (access.may_see(db, user, stored.owner) and opened(stored).is_payable_in(month))
    }
  }
}

// The name is this dealer's, the rows are their claims, each once, and the total is their sum.
spec fn DealerPayment.is_right(self, db: State) -> Bool {
  db.dealers.row(@code)?.details.name == @name
    and @rows.all_distinct(row => row.id)
    and @total == @rows.sum(row => row.total)
    and every row in @rows { row.dealer_code == @code and row.is_right(db) }
}

spec fn PaymentRow.is_right(self, db: State) -> Bool {
  db.claims.row(@id) is some(stored)
    and stored.owner == @dealer_code
    and @shows(opened(stored).settled_for else opened(stored).payment())
}

spec fn PaymentRow.shows(self, paid: Amounts) -> Bool {
  (@minutes, @for_parts, @for_labor, @total)
    == (paid.minutes, paid.for_parts, paid.for_labor, paid.total)
}

fn by_dealer(db: State, user: User, month: YearMonth) -> List<DealerPayment> {
  claim if succeeds { are_payments_for(db, user, month, result) }

  settled = rows_settled_in(db, access.viewer(db, user), month)
  groups = settled.group_by(row => copy row.dealer_code)
  var dealers = List<DealerPayment>()
  for code, own in groups {
    invariant dealers.all_distinct(dealer => dealer.code)
    invariant every dealer in dealers {
      not _rest.has(dealer.code) and dealer.is_right(db) and access.may_see(db, user, dealer.code)
    }

    invariant every dealer in dealers {
      every row in dealer.rows { settled.any(it => it.id == row.id) }
    }

    invariant every row in settled {
      _rest.has(row.dealer_code) or dealers.any(dealer => dealer.rows.any(it => it.id == row.id))
    }

    prove identical(own, settled.filter(row => row.dealer_code == code))
    prove own.all_distinct(row => row.id)
    prove every row in own {
      row.is_right(db) and row.dealer_code == code and settled.any(it => it.id == row.id)
    }

    prove access.may_see(db, user, code)
    total = own.sum(row => row.total)
    dealers.push(DealerPayment { code, name: db.dealer(code).name, rows: own, total })
  }

  dealers
}

fn rows_settled_in(db: State, viewer: Viewer, month: YearMonth) -> List<PaymentRow> {
  claim if succeeds { result.all_distinct(row => row.id) }
  claim if succeeds {
    every row in result { row.is_right(db) and viewer.sees(row.dealer_code) }
  }

  claim every id: Text {
    if succeeds and db.claims.row(id) is some(stored) and opened(stored).has_status_of_history() {
      result.any(row => row.id == id)
        == (viewer.sees(stored.owner) and opened(stored).is_payable_in(month))
    }
  }

  ids = viewer.claim_ids_settled_in(db, month)
  var rows = List<PaymentRow>()
  for done, id in ids {
    invariant rows.size == done and every at in 0..done { rows[at].id == ids[at] }
    invariant every row in rows { row.is_right(db) and viewer.sees(row.dealer_code) }

    rows.push(PaymentRow(viewer.find_claim(db, id)))
  }

  rows
}

fn PaymentRow.new(found: FoundClaim) -> PaymentRow {
  claim result.id == found.id and result.dealer_code == found.dealer_code
  claim result.shows(found.saved.payment())

  paid = found.saved.payment()
  PaymentRow {
    id: found.id,
    is_adjustment: found.saved.adjustment is not none,
    dealer_code: found.dealer_code,
    customer: found.saved.visit.customer,
    settled_on: found.saved.settled_on() else panic("only a settled claim is in a month"),
    minutes: paid.minutes,
    for_parts: paid.for_parts,
    for_labor: paid.for_labor,
    total: paid.total,
  }
}

// The same month as a file, for whoever keeps the books.
pub fn download(user: User, request: http.Request, month: YearMonth) -> http.Response {
  database.read(request, db => {
    _ = access.viewer(db, user) catch _ { fail error.forbidden(code: "no_dealer") }
    dealers = by_dealer(db, user, month) catch _ { panic("each listed claim and its dealer exist") }
    sheets.download("payments-{month}.csv", spreadsheet(dealers))
  })
}

pub fn spreadsheet(dealers: [DealerPayment]) -> csv.Writer {
  var sheet = csv.Writer.for_people(',', [:words, :words, :words])
  sheet.write_row([
    "Dealer", "Claim", "Customer", "Settled", "Minutes", "Parts EUR", "Labor EUR", "Total EUR",
  ])
  for dealer in dealers {
    for row in dealer.rows {
      sheet.write_row([
        dealer.name,
        row.id,
        row.customer,
        "{row.settled_on}",
        "{row.minutes}",
        "{row.for_parts}",
        "{row.for_labor}",
        "{row.total}",
      ])
    }
  }

  sheet
}
