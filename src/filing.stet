// What a dealer does: sending a claim, and correcting or withdrawing it before ruling begins.
import calls { Edit, Seen }
import time
import server/backend { Tx, User }
import server/private_rows { Private }
import ../share/parts { steps_for }
import ../share/payment { HourlyRate }
import ../share/visit { serial_key, Visit }
import ./access { Viewer }
import ./claim_indexes { visit_key }
import ./claims { ClaimVersion }
import ./saved_claim { Claim, Event, max_claims_a_day, max_corrections, Terms }
import ./state { opened, State }

export query my_rate(user: User, db: State) -> HourlyRate {
  db.dealer(access.viewer(db, user).dealer_code()).hourly_rate
}

// Returns the new claim's number. Each dealer's count from 1, so they tell nothing of anyone
// else's.
export mutation send(edit db: State, edit tx: Tx, entered: Visit) -> Text {
  claim if succeeds {
    db.claims.differs_only_at((old db).claims, result)
      and db.saved_claim(result) is some(sent)
      and sent.visit == entered
  }

  claim if succeeds and db.claims.row(result) is some(stored) {
    not is_claimed_elsewhere(old db, stored.owner, result, entered)
  }

  claim if succeeds and db.claims.row(result) is some(stored) {
    db.claims.count_by(it => it.sent, (stored.owner, opened(stored).sent_on())) <= max_claims_a_day
  }

  viewer = access.actor(db, tx)
  code = viewer.dealer_code()
  check_day_has_room(db, code, tx.now)
  id = "{code}-{(db.claims.count_by(it => it.numbered, code) + 1).zero_pad(4)}"
  check_visit(db, viewer, code, id, entered, tx.now)
  sent = Claim {
    visit: entered,
    terms: listed_terms(db, code, entered),
    history: [Event(tx, :sent)],
  }

  db.claims.insert(id, Private(code, sent))
  id
}

// A corrected claim is priced afresh, as the form's estimate was.
export mutation correct(edit db: State, edit tx: Tx, id: Text, change: Edit<Visit>) -> Visit {
  claim if succeeds {
    db.claims.differs_only_at((old db).claims, id) and db.saved_claim(id)?.visit == result
  }

  // What was typed is saved, unless the claim already said the same.
  claim if succeeds and (old db).saved_claim(id) is some(was) {
    result == change.over(was.visit)
      or (result == was.visit and was.visit.says_the_same_as(change.over(was.visit)))
  }

  claim if succeeds and db.claims.row(id) is some(stored) {
    not is_claimed_elsewhere(old db, stored.owner, id, result)
  }

  viewer = access.actor(db, tx)
  found = viewer.claim_to(db, id, :correct)
  saved = found.saved
  entered = change.over(saved.visit)
  check_visit(db, viewer, found.dealer_code, id, entered, tx.now)
  terms = listed_terms(db, found.dealer_code, entered)
  if saved.visit.says_the_same_as(entered) and terms == saved.terms { return saved.visit }
  if saved.corrections() >= max_corrections {
    fail calls.invalid(
      "A claim can be corrected up to {max_corrections} times. Withdraw this one, and send it again."
    )
  }

  history = saved.history + [Event(tx, :corrected)]
  found.save(edit db, Claim { ..saved, visit: entered, terms, history })
  entered
}

// This also withdraws an adjustment, for whichever side opened it.
export mutation withdraw(edit db: State, edit tx: Tx, seen: Seen<ClaimVersion>) {
  claim if succeeds {
    db.claims.differs_only_at((old db).claims, seen.value.id)
      and db.saved_claim(seen.value.id)?.status == some(:withdrawn)
  }

  found = access.actor(db, tx).claim_to(db, seen.value.id, :withdraw)
  seen.check_unchanged(claims.version(found))
  history = found.saved.history + [Event(tx, :withdrew)]
  found.save(edit db, Claim { ..found.saved, status: :withdrawn, history })
}

fn check_day_has_room(db: State, code: Str, now: Moment) {
  if db.claims.count_by(it => it.sent, (code, time.date(now))) >= max_claims_a_day {
    fail calls.invalid(
      "A dealer can send up to {max_claims_a_day} claims in one day. Send this one after midnight UTC."
    )
  }
}

// No dealer's calendar is further ahead of UTC than this.
const earliest_time_zone = 14h

// The dealer has another claim that stands, for the same machine on the same day.
spec fn is_claimed_elsewhere(db: State, code: Str, id: Str, entered: Visit) -> Bool {
  any other_id: Text {
    other_id != id
      and db.claims.row(other_id) is some(other)
      and other.owner == code
      and opened(other).adjustment is none
      and opened(other).status is not :withdrawn
      and serial_key(opened(other).visit.serial) == serial_key(entered.serial)
      and opened(other).visit.visited_on == entered.visited_on
  }
}

fn check_visit(db: State, viewer: Viewer, code: Str, id: Str, entered: Visit, now: Moment) {
  // Every fair visit is accepted, and no other. The table's unique index backs that up on each
  // save.
  spec has_fair_dates = entered.installed_on <= entered.visited_on <= time.date(now + 14h)
  claim succeeds == (has_fair_dates and not is_claimed_elsewhere(db, code, id, entered))

  if entered.visited_on > time.date(now + earliest_time_zone) {
    fail calls.invalid("The visit can't be in the future.", field: "visited_on")
  }

  if entered.installed_on > entered.visited_on {
    fail calls.invalid("It can't have been installed after the visit.", field: "installed_on")
  }

  if db.claims.find(it => it.visit, visit_key(code, entered)) is some((other_id, _))
      and other_id != id {
    prove db.claims.rows_with(it => it.visit, visit_key(code, entered)).has(other_id)
    prove db.claims.row(other_id) is some(other)
      and opened(other).adjustment is none
      and opened(other).status is not :withdrawn
      and visit_key(other.owner, opened(other).visit) == visit_key(code, entered)
    prove is_claimed_elsewhere(db, code, id, entered)
    advice: Text = if viewer.find_claim(db, other_id).saved.status is :settled {
      "It's settled, so to add a part or appeal a refusal, adjust {other_id} from its page."
    } else {
      "All of a visit's parts go on one claim."
    }

    fail calls.invalid("That visit is already on {other_id}. {advice}", field: "serial")
  }

  // The index has every claim that stands for this visit.
  prove every other_id: Text {
    if db.claims.row(other_id) is some(other)
        and opened(other).adjustment is none
        and opened(other).status is not :withdrawn
        and visit_key(other.owner, opened(other).visit) == visit_key(code, entered) {
      db.claims.rows_with(it => it.visit, visit_key(code, entered)).has(other_id)
    }
  }
}

fn listed_terms(db: State, code: Str, entered: Visit) -> Terms {
  claim if succeeds { db.lists_terms(code, entered, result) }

  listed = db.machine(entered.machine_id)
  if entered.replaced.any(id => parts.find(listed.parts, id) is none) {
    fail calls.invalid("A part that you ticked is no longer on this machine's list.")
  }

  Terms {
    model: listed.model,
    steps: steps_for(listed.parts, entered.replaced),
    hourly_rate: db.dealer(code).hourly_rate,
  }
}
