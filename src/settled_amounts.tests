// A claim that was settled under other sums than today's. Any place that worked its amounts out
// afresh would give 53 minutes and €158.82.
import extra/data_table { Query }
import server/backend { fake_user }
import ../share/payment { Amounts }
import ./claim_list { Shelf }
import ./claims
import ./payments
import ./saved_claim { Claim, sample_claim }
import ./state { sample_state }

test "the statement, the list, the month and the spreadsheet give the saved amounts" {
  paid = Amounts { minutes: 61, for_parts: 101.01, for_labor: 50.83, total: 151.84 }
  (db, ann) =
    (sample_state(Claim { ..sample_claim(:settled), settled_for: paid }), fake_user("ann"))
  expect claims.one(ann, db, "1").statement.payment == paid
  listed = claim_list.page(ann, db, each(Shelf.settled, Shelf.everything), Query {})
  expect listed.rows.map(row => row.amount) == [151.84]

  month = payments.of_month(ann, db, Moment.epoch(), none)
  expect month.dealers.map(dealer => dealer.total) == [151.84]
  expect month.dealers[0].rows.map(row => (row.minutes, row.for_parts, row.for_labor, row.total))
    == [(61, 101.01, 50.83, 151.84)]
  var sheet = payments.spreadsheet(month.dealers)
  expect sheet.take_text().lines()[1] == "ROS,1,Bar Roma,1970-01-01,61,101.01,50.83,151.84"
}
