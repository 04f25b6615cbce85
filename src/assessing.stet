// What an assessor does with a claim or an adjustment: ruling on its parts, and settling it.
import calls { Seen }
import server/backend { Staff, Tx }
import ../share/parts { PartId }
import ../share/ruling { Ruling }
import ../share/standing { is_paid_for_approved }
import ./access
import ./claim_changes { records_change }
import ./claims { ClaimVersion, PartVersion }
import ./saved_adjustment { standing_after }
import ./saved_claim { Claim, Event }
import ./saved_twice { check_paid_once }
import ./state { State }

// A ruling can be changed until the claim is settled.
export mutation rule(
  _: Staff,
  edit db: State,
  edit tx: Tx,
  seen: Seen<PartVersion>,
  given: Ruling,
) {
  spec id = seen.value.claim_id
  claim if succeeds { db.claims.differs_only_at((old db).claims, id) }
  claim every other: PartId {
    if succeeds {
      db.ruling_on(id, other)
        == if other == seen.value.part { some(given) } else { (old db).ruling_on(id, other) }
    }
  }

  found = access.actor(db, tx).claim_to(db, seen.value.claim_id, :assess)
  part = seen.value.part
  seen.check_unchanged(claims.part_version(found, part))
  if not found.saved.visit.replaced.has(part) {
    fail calls.invalid("That part isn't on this {found.saved.noun()}.")
  }

  if found.saved.rulings.get(part) == given { return }
  ruled = with_ruling(found.saved, tx, [part], given)
  if given is :approved { check_approvals(db, ruled) }
  found.save(edit db, ruled)
}

export mutation approve_rest(_: Staff, edit db: State, edit tx: Tx, seen: Seen<ClaimVersion>) {
  // It never overturns a refusal.
  spec id = seen.value.id
  claim if succeeds { db.claims.differs_only_at((old db).claims, id) }
  claim if succeeds and (old db).saved_claim(id) is some(was) {
    every part in was.visit.replaced {
      db.ruling_on(id, part) == some(was.rulings.get(part) else Ruling.approved)
    }
  }

  found = access.actor(db, tx).claim_to(db, seen.value.id, :assess)
  seen.check_unchanged(claims.version(found))
  rest = found.saved.unruled_parts()
  if rest.is_empty() { return }
  ruled = with_ruling(found.saved, tx, rest, :approved)
  check_approvals(db, ruled)
  found.save(edit db, ruled)
}

export mutation settle(_: Staff, edit db: State, edit tx: Tx, seen: Seen<ClaimVersion>) {
  // It's settled with the rulings that it had, for the amounts that its statement showed.
  spec id = seen.value.id
  claim if succeeds { db.claims.differs_only_at((old db).claims, id) }
  claim if succeeds {
    db.saved_claim(id) is some(now)
      and now.status is :settled
      and (old db).saved_claim(id) is some(was)
      and now.rulings == was.rulings
      and now.settled_for == was.payment()
      and now.settled_for is some(paid)
      and (now.adjustment is not none or now.pays_for_approved_parts(paid))
  }

  // With what was paid before, that's what one claim would pay. `State.invariants` keeps
  // `has_only_own_rulings` true.
  claim if succeeds and db.saved_claim(id) is some(now) and now.has_only_own_rulings() {
    standing_after(now) is some(whole) and whole.is_paid_as_one_claim(now.terms.hourly_rate)
  }

  found = access.actor(db, tx).claim_to(db, seen.value.id, :assess)
  seen.check_unchanged(claims.version(found))
  saved = found.saved
  if not saved.unruled_parts().is_empty() {
    fail calls.invalid("Approve or refuse every part before you settle the {saved.noun()}.")
  }

  settled = as_settled(saved, tx)
  prove settled.adjustment is not none or settled.pays_for_approved_parts(saved.payment())
  check_approvals(db, saved)
  found.save(edit db, settled)
}

// Each approval is checked, and not just the settling, so that the adjustment can still be
// withdrawn.
fn check_approvals(db: State, saved: Claim) {
  earlier = saved.adjustment?.past.standing else return
  approved = earlier.payable(saved.rulings.keys(), saved.rulings)
  advice = "Refuse the part that needs it. Or, if nothing has a ruling yet, have the adjustment withdrawn and opened again."
  check_paid_once(earlier, db.machine(saved.visit.machine_id), saved.terms.steps, approved, advice)
}

fn as_settled(saved: Claim, tx: Tx) -> Claim {
  proved require saved.status.is_open and saved.unruled_parts().is_empty()
  claim records_change(saved, result, tx.user_id, tx.now)
  claim if saved.has_status_of_history() { result.has_status_of_history() }
  claim if saved.has_only_own_rulings() {
    standing_after(result) is some(whole) and whole.is_paid_as_one_claim(saved.terms.hourly_rate)
  }

  settled = Claim {
    ..saved,
    status: :settled,
    history: saved.history + [Event(tx, :settled)],
    settled_for: saved.payment(),
  }

  proof if saved.has_only_own_rulings() and standing_after(settled) is some(whole) {
    is_paid_for_approved(whole, saved.payable(), saved.terms.hourly_rate)
  }

  settled
}

fn with_ruling(saved: Claim, tx: Tx, ruled: [PartId], given: Ruling) -> Claim {
  proved require saved.status.is_open
  claim every id: PartId {
    result.rulings.get(id) == if ruled.has(id) { some(given) } else { saved.rulings.get(id) }
  }

  claim result.history == saved.history + ruled.map(part => Event(tx, :ruled(part, given)))
  claim identical(result, Claim {
    ..saved,
    status: :in_review,
    rulings: result.rulings,
    history: result.history,
  })

  claim if not ruled.is_empty() { records_change(saved, result, tx.user_id, tx.now) }
  claim if saved.has_status_of_history() { result.has_status_of_history() }
  claim if saved.has_only_own_rulings() and ruled.all(id => saved.visit.replaced.has(id)) {
    result.has_only_own_rulings()
  }

  var rulings = copy saved.rulings
  for part in ruled { rulings[part] = given }
  events = ruled.map(part => Event(tx, :ruled(part, given)))
  Claim { ..saved, status: :in_review, rulings, history: saved.history + events }
}
