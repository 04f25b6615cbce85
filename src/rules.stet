// The rules that every change to the State has to pass. If one is broken, nothing is saved.
// `stet prove` also shows that no mutation breaks one that's followed by a `proved require`.
import unicode
import server/saved_state { Tx }
import ./claim_changes {
  edits_no_adjustment, is_assessors_change, is_assessors_withdrawal, is_dealers_change,
  keeps_history, records_change, records_sending,
}
import ./roles { Role }
import ./saved_claim { max_claims_a_day, max_corrections }
import ./state { opened, State }

fn is_assessor(tx: Tx) -> Bool { tx.role >= Role.assessor.rank() }

pub fn about_lists(before: State, after: State, edit tx: Tx) {
  var kept = tx.keeps_rule(
    "only an assessor changes the maker's lists",
    is_assessor(tx)
      or (after.dealers.all_changes(before.dealers, (_, _, _) => false)
        and after.employers.all_changes(before.employers, (_, _, _) => false)
        and after.machines.all_changes(before.machines, (_, _, _) => false)),
  )
  proved require kept

  // Claims name both, and a month's payments can't be listed without their dealers.
  kept = tx.keeps_rule(
    "a dealer or a machine is never removed",
    after.dealers.all_changes(before.dealers, (_, _, new_row) => new_row is not none)
      and after.machines.all_changes(before.machines, (_, _, new_row) => new_row is not none),
  )
  proved require kept

  // Staff choose whose claims someone sees, and whom to pay, by the dealer's name.
  tx.guard_rule(
    "no two dealers have the same name",
    after.dealers.all_new_values(
      before.dealers,
      row => unicode.name_key(row.details.name),
      name => after.dealers_named(name).size == 1,
    ),
  )

  tx.guard_rule(
    "a new or edited part names each step once",
    after.machines.all_changes(before.machines, (_, old_row, new_row) => {
      now = new_row else return true
      now.parts.all(part => {
        part.details.names_each_step_once() or (old_row is some(was) and was.parts.has(part))
      })
    }),
  )
}

pub fn about_people(before: State, after: State, edit tx: Tx) {
  tx.guard_rule(
    "only an assessor can set someone else's name",
    is_assessor(tx)
      or after.names.all_changes(before.names, (member_id, _, _) => member_id == tx.user_id),
  )

  // Otherwise an assessor could claim from a second address, and pay themselves. They may withdraw
  // an invitation, which removes the person altogether.
  kept = tx.keeps_rule(
    "only an admin says who works for a dealer",
    tx.role >= Role.admin.rank()
      or after.employers.all_changes(
        before.employers,
        (member_id, _, code) => code is none and not after.names.has(member_id),
      ),
  )
  proved require kept
}

// An adjustment is a row of `claims`, so it has to pass these too.
pub fn about_claims(before: State, after: State, edit tx: Tx) {
  var kept = tx.keeps_rule(
    "a claim is never deleted or moved, and keeps its history",
    after.claims.all_changes(before.claims, (_, old_row, new_row) => {
      was = old_row else return true
      now = new_row else return false
      now.owner == was.owner and keeps_history(opened(was), opened(now))
    }),
  )
  proved require kept

  kept = tx.keeps_rule(
    "a dealer changes only their own claims, and only until ruling begins",
    is_assessor(tx) or after.claims.all_changes(before.claims, (_, old_row, new_row) => {
      now = new_row else return false
      if before.employers.get(tx.user_id) != now.owner { return false }
      was = old_row else return opened(now).status is :waiting and opened(now).opener() is :dealer
      is_dealers_change(opened(was), opened(now))
    }),
  )
  proved require kept

  kept = tx.keeps_rule(
    "an assessor only opens or withdraws an adjustment, or rules on what others entered",
    not is_assessor(tx) or after.claims.all_changes(before.claims, (_, old_row, new_row) => {
      now = new_row else return false
      was = old_row else return opened(now).status is :waiting and opened(now).opener() is :assessor
      if is_assessors_withdrawal(opened(was), opened(now)) { return true }
      is_assessors_change(opened(was), opened(now))
        and not opened(was).dealers_people().has(tx.user_id)
    }),
  )
  proved require kept

  kept = tx.keeps_rule(
    "a claim is priced from the maker's lists",
    after.claims.all_new_values(
      before.claims,
      row => (opened(row).adjustment is none, row.owner, opened(row).visit, opened(row).terms),
      ((is_claim, code, entered, terms)) => not is_claim or after.lists_terms(code, entered, terms),
    ),
  )
  proved require kept

  kept = tx.keeps_rule(
    "a claim's history tells of each change, and who made it",
    after.claims.all_changes(before.claims, (_, old_row, new_row) => {
      now = new_row else return false
      was = old_row else return records_sending(opened(now), tx.user_id, tx.now)
      records_change(opened(was), opened(now), tx.user_id, tx.now)
    }),
  )
  proved require kept

  // The rules above refuse any later change to it.
  kept = tx.keeps_rule(
    "a claim is settled for the amounts that it showed",
    after.claims.all_changes(before.claims, (_, old_row, new_row) => {
      (some(was), some(now)) = (old_row, new_row) else return true
      paid = opened(now).settled_for else return true
      paid == opened(was).payment()
    }),
  )
  proved require kept
}

pub fn about_adjustments(before: State, after: State, edit tx: Tx) {
  var kept = tx.keeps_rule(
    "nobody who has acted for the dealer opens or changes an assessor's adjustment",
    after.claims.all_changes(before.claims, (_, _, new_row) => {
      now = new_row else return true
      opened(now).opener() is :dealer or not opened(now).dealers_people().has(tx.user_id)
    }),
  )
  proved require kept

  kept = tx.keeps_rule(
    "an adjustment carries on from how its visit stands",
    after.claims.all_changes(before.claims, (id, old_row, new_row) => {
      (none, some(now)) = (old_row, new_row) else return true
      opened(now).adjustment is none or before.is_next_adjustment(id, now)
    }),
  )
  proved require kept

  kept = tx.keeps_rule(
    "an adjustment is never edited",
    after.claims.all_changes(before.claims, (_, old_row, new_row) => {
      (some(was), some(now)) = (old_row, new_row) else return true
      edits_no_adjustment(opened(was), opened(now))
    }),
  )
  proved require kept
}

// These only test what's new, so a claim that's already over a limit can still be withdrawn or
// settled.
pub fn about_limits(before: State, after: State, edit tx: Tx) {
  var kept = tx.keeps_rule(
    "a dealer sends only so many claims in a day",
    after.claims.all_new_values(
      before.claims,
      row => (opened(row).adjustment is none, row.owner, opened(row).sent_on()),
      ((is_claim, code, day)) => not is_claim
        or after.claims.count_by(it => it.sent, (code, day)) <= max_claims_a_day,
    ),
  )
  proved require kept

  kept = tx.keeps_rule(
    "a claim is corrected only so often",
    after.claims.all_new_values(
      before.claims,
      row => opened(row).corrections(),
      count => count <= max_corrections,
    ),
  )
  proved require kept

  kept = tx.keeps_rule(
    "a dealer adjusts a claim only so often, and in time",
    after.claims.all_changes(before.claims, (_, old_row, new_row) => {
      (none, some(now)) = (old_row, new_row) else return true
      past = opened(now).adjustment?.past else return true
      opened(now).opener() is :assessor or (past.has_room_for_dealer() and past.is_in_time(tx.now))
    }),
  )
  proved require kept
}
