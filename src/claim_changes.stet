// The ways in which a saved claim or adjustment may change. `State.rules` enforces these.
import ./saved_claim { Act, Claim, Event }

// A dealer can only change a claim that has no ruling, and can't give it one.
pub fn is_dealers_change(before: Claim, after: Claim) -> Bool {
  claim if result { before.rulings.size == 0 and after.rulings.size == 0 }

  before.opener() is :dealer and before.status is :waiting and after.status is :waiting | :withdrawn
}

// An assessor rules on what the dealer sent, and never takes a ruling back or returns the claim.
pub fn is_assessors_change(before: Claim, after: Claim) -> Bool {
  before.status.is_open
    and after.status is :in_review | :settled
    and after.visit == before.visit
    and after.terms == before.terms
    and before.rulings.all((id, _) => after.rulings.has(id))
}

pub fn is_assessors_withdrawal(before: Claim, after: Claim) -> Bool {
  before.opener() is :assessor and before.status is :waiting and after.status is :withdrawn
}

// Nor does a claim turn into an adjustment, or the other way round.
pub fn edits_no_adjustment(before: Claim, after: Claim) -> Bool {
  after.adjustment == before.adjustment
    and (before.adjustment is none or (after.visit == before.visit and after.terms == before.terms))
}

pub fn keeps_history(before: Claim, after: Claim) -> Bool {
  // Nobody can hide that they acted for the dealer, and then rule.
  claim every user_id: Text {
    if result and edits_no_adjustment(before, after) and before.dealers_people().has(user_id) {
      after.dealers_people().has(user_id)
    }
  }

  before.history.size <= after.history.size
    and after.history[..before.history.size] == before.history
}

// A new claim's history says only who sent it, and when.
pub fn records_sending(sent: Claim, user_id: Str, now: Moment) -> Bool {
  claim if result and sent.opener() is :dealer { sent.dealers_people().has(user_id) }

  sent.history == [Event { at: now, user_id, act: :sent }]
}

// A change adds to the history, in the name of whoever made it. What it adds is true, and leaves
// out no correction or ruling.
pub fn records_change(before: Claim, after: Claim, user_id: Str, now: Moment) -> Bool {
  claim if result and after.opener() is :dealer and after.visit != before.visit {
    after.dealers_people().has(user_id)
  }

  if after.history.size <= before.history.size { return false }
  added = after.history[before.history.size..]
  is_as_entered = after.visit == before.visit and after.terms == before.terms
  added.all(event => event.user_id == user_id and event.at == now and bears_out(after, event.act))
    and (is_as_entered or added.any(event => event.act is :corrected))
    and after.rulings.all((id, given) => {
      before.rulings.get(id) == given or added.any(event => event.act == :ruled(id, given))
    })
}

// Whether this could be the claim just after that was done to it.
fn bears_out(saved: Claim, act: Act) -> Bool {
  match act {
    :sent => false
    :corrected => saved.status is :waiting
    :withdrew => saved.status is :withdrawn
    :ruled(id, given) => saved.rulings.get(id) == given
    :settled => saved.status is :settled
  }
}
