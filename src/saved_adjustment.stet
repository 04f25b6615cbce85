// An adjustment is saved as a `Claim` that has an `Adjustment`, so it's ruled on, settled, listed
// and paid by the same code and rules. Its visit's `replaced` is the parts that it names, and its
// terms have all of the visit's steps.
//
// Each one carries on from the one before it, or from the claim, and saves how things stood then.
// So it can be shown and priced by itself, however many there are.
import time { Date }
import ../share/machine { Machine }
import ../share/ruling { Reason }
import ../share/standing { may_name, Opener, Standing }
import ../share/visit { Visit }
import ./same_part { as_known_to }
import ./saved_claim { Claim, has_acted_for_dealer }

// These limit a dealer. An assessor has no limit or deadline.
pub const max_dealers_adjustments = 3
pub const days_to_adjust = 90

pub data Adjustment { claim_id: Text, number: Int, opener: Opener, reason: Reason, past: Past }

// What a claim and its adjustments so far hand on to the next.
pub data Past {
  standing: Standing,
  dealers_people: Set<Text>,  // everyone who has acted for the dealer
  dealers_adjustments: Int,
  last_settled_on: Date,
}

pub fn Past.has_room_for_dealer(self) -> Bool { @dealers_adjustments < max_dealers_adjustments }

pub fn Past.is_in_time(self, now: Moment) -> Bool {
  time.date(now).day_number() - @last_settled_on.day_number() <= days_to_adjust
}

// The claim itself is number 0.
pub fn adjustment_id(claim_id: Str, number: Int) -> Text {
  if number == 0 { claim_id } else { "{claim_id}-A{number}" }
}

// Returns none if no adjustment can follow this, since it's open, or is a withdrawn claim.
pub fn past_after(saved: Claim) -> Past? {
  claim every user_id: Text {
    if result is some(past) and has_acted_for_dealer(saved, user_id) {
      past.dealers_people.has(user_id)
    }
  }

  if saved.status.is_open { return none }
  before = saved.adjustment?.past
  Past {
    standing: try standing_after(saved),
    dealers_people: saved.dealers_people(),
    dealers_adjustments: if before is some(past) {
      past.dealers_adjustments + Int(saved.opener() is :dealer)
    } else {
      0
    },
    last_settled_on: saved.settled_on() else try before?.last_settled_on,
  }
}

// An adjustment changes nothing unless it's settled.
pub fn standing_after(saved: Claim) -> Standing? {
  paid = saved.settled_for else return saved.adjustment?.past.standing
  earlier = saved.adjustment?.past.standing
    else return Standing { steps: saved.terms.steps, rulings: saved.rulings, paid }
  earlier.after(saved.terms.steps, saved.rulings, paid)
}

// Whether `next` may be opened after `previous`, when its machine is like this.
pub fn follows(previous: Claim, next: Claim, machine: Machine) -> Bool {
  adjustment = next.adjustment else return false
  (earlier, steps) = (adjustment.past.standing, next.terms.steps)
  listed = as_known_to(earlier, machine)
  past_after(previous) == adjustment.past
    and next.visit == Visit { ..previous.visit, replaced: next.visit.replaced }
    and next.terms.model == previous.terms.model
    and next.terms.hourly_rate == previous.terms.hourly_rate
    and earlier.steps.all(step => steps.has(step))
    and steps.all(step => earlier.steps.has(step) or listed.has(step))
    and next.visit.replaced.all(id => {
      steps.any(step => step.id == id) and may_name(adjustment.opener, earlier.rulings.get(id))
    })
}

// A claim and then its adjustments, each of which follows the one before, as `State.rules`
// requires.
spec fn is_chain(rows: [Claim]) -> Bool {
  not rows.is_empty() and rows[0].adjustment is none and every at in 1..rows.size {
    rows[at].adjustment is some(it) and past_after(rows[at - 1]) == it.past
  }
}

// What a visit is said to have been paid in all is the sum of what was saved for each of its rows.
pub proof fn a_chain_adds_up(rows: [Claim]) {
  require is_chain(rows)
  claim if standing_after(rows[rows.size - 1]) is some(now) {
    now.paid.total.units == rows.sum(row => row.settled_for?.total.units else 0)
  }

  if rows.size > 1 { a_chain_adds_up(rows[..rows.size - 1]) }
}

// However long the chain, only its last row can be open, and that forgets no one and nothing.
pub proof fn a_chain_forgets_nothing(rows: [Claim], user_id: Text) {
  require is_chain(rows)

  spec earlier = rows[..rows.size - 1]
  claim every row in earlier { not row.status.is_open }
  claim if rows[rows.size - 1].adjustment?.past is some(past) {
    past.dealers_adjustments == earlier.count(row => row.adjustment?.opener == some(:dealer))
  }

  claim if rows[rows.size - 1].adjustment?.past is some(past) {
    every row in earlier {
      if has_acted_for_dealer(row, user_id) { past.dealers_people.has(user_id) }
    }
  }

  if rows.size > 1 { a_chain_forgets_nothing(earlier, user_id) }
}
