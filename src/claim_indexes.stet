// The ways in which saved claims and adjustments are looked up, other than by number.
import time { Date }
import server/private_rows { Private }
import server/store
import ../share/visit { serial_key, Visit }
import ./saved_claim { Claim }

pub type VisitKey = (Text, Text, Date)

pub fn visit_key(dealer: Str, entered: Visit) -> VisitKey {
  (dealer, serial_key(entered.serial), entered.visited_on)
}

pub data ClaimIndexes {
  dealer: store.Index<Text>,
  open: store.Index<Text>,
  month: store.Index<Date>,     // the first day of the month in which it was settled
  adjusted: store.Index<Text>,  // an adjustment's claim

  // These leave out adjustments.
  numbered: store.Index<Text>,      // its dealer
  sent: store.Index<(Text, Date)>,  // its dealer, and the day by UTC
  serial: store.Index<Text>,
  visit: store.Index<VisitKey>,
}

pub ClaimIndexes is store.Indexes<Text, Private<Claim>> {
  fn add_keys(edit self, _id: Text, stored: Private<Claim>) {
    // The proofs of one claim to a visit, and of the day's limit, rest on these.
    spec row = stored.read_for_index(old @visit)
    claim every key: VisitKey {
      @visit.has(key)
        == ((old @visit).has(key)
          or (row.adjustment is none
            and row.status is not :withdrawn
            and key == visit_key(stored.owner, row.visit)))
    }

    claim every key: (Text, Date) {
      @sent.has(key)
        == ((old @sent).has(key)
          or (row.adjustment is none and key == (stored.owner, row.sent_on())))
    }

    @dealer.add(stored.owner)
    saved = stored.read_for_index(@visit)
    if saved.status.is_open { @open.add(stored.owner) }
    if saved.settled_on() is some(settled) { @month.add(settled.year_month().first_day()) }
    if saved.adjustment is some(adjustment) { @adjusted.add(adjustment.claim_id) }
    if saved.adjustment is not none { return }
    @numbered.add(stored.owner)
    @sent.add((stored.owner, saved.sent_on()))
    if saved.status is :withdrawn { return }
    @serial.add(serial_key(saved.visit.serial))
    @visit.add_unique(visit_key(stored.owner, saved.visit))
  }
}
