// What the maker owes for each month: the claims that were settled in it, by dealer.
import csv
import error
import fields
import time { Date, YearMonth }
import server/backend { Now, User }
import server/http
import server/sheets
import ../share/values { Euros }
import ./access { FoundClaim }
import ./state { database, State }

pub data PaymentRow {
  key id: Text,
  customer: Text,
  settled_on: Date,
  minutes: Int,
  for_parts: Euros,
  for_labor: Euros,
  total: Euros,
}

pub PaymentRow is fields.Fields

pub data DealerPayment { key code: Text, name: Text, rows: List<PaymentRow>, total: Euros }
pub data MonthsPayments { month: YearMonth, dealers: List<DealerPayment> }

// With no month, this gives the current one.
export query of_month(user: User, db: State, now: Now, month: YearMonth?) -> MonthsPayments {
  chosen = month else time.date(now).year_month()
  MonthsPayments { month: chosen, dealers: by_dealer(db, user, chosen) }
}

fn by_dealer(db: State, user: User, month: YearMonth) -> List<DealerPayment> {
  var rows = Map<Text, List<PaymentRow>>()
  for found in access.viewer(db, user).claims_settled_in(db, month) {
    rows.get_or_insert(found.dealer_code, []).push(PaymentRow(found))
  }

  rows.map((code, own) => DealerPayment {
    code,
    name: db.dealer(code).name,
    rows: own,
    total: own.sum(row => row.total),
  })
}

fn PaymentRow.new(found: FoundClaim) -> PaymentRow {
  paid = found.saved.payment()
  PaymentRow {
    id: found.id,
    customer: found.saved.visit.customer,
    settled_on: found.saved.settled_on() else panic("only a settled claim is in a month"),
    minutes: paid.minutes,
    for_parts: paid.for_parts,
    for_labor: paid.for_labor,
    total: paid.total,
  }
}

// The same month as a file, for whoever keeps the books.
pub fn download(user: User, request: http.Request, month: YearMonth) -> http.Response {
  database.read(request, db => {
    // The only refusal is for someone who works for no dealer.
    dealers = by_dealer(db, user, month) catch _ { fail error.forbidden(code: "no_dealer") }
    var sheet = csv.Writer.for_people(',', [:words, :words, :words])
    sheet.write_row([
      "Dealer", "Claim", "Customer", "Settled", "Minutes", "Parts EUR", "Labor EUR", "Total EUR",
    ])
    for dealer in dealers {
      for row in dealer.rows {
        sheet.write_row([
          dealer.name,
          row.id,
          row.customer,
          "{row.settled_on}",
          "{row.minutes}",
          "{row.for_parts}",
          "{row.for_labor}",
          "{row.total}",
        ])
      }
    }

    sheets.download("payments-{month}.csv", sheet)
  })
}
