// A settled claim's adjustments, and opening one, which either side may do. After that it's
// withdrawn, ruled on and settled by the same mutations as a claim.
import calls
import server/backend { Now, Tx, User }
import server/private_rows { Private }
import ../share/machine { Machine }
import ../share/parts { PartId, Steps }
import ../share/payment { HourlyRate }
import ../share/ruling { Reason, Status }
import ../share/standing { may_name, Opener, Standing }
import ../share/values { Euros }
import ../share/visit { Visit }
import ./access { FoundClaim, Viewer }
import ./roles { Role }
import ./same_part { as_known_to }
import ./saved_adjustment {
  Adjustment, adjustment_id, days_to_adjust, follows, max_dealers_adjustments, Past, past_after,
  standing_after,
}
import ./saved_claim { Claim, Event, Terms }
import ./saved_twice { check_paid_once, unpaid_repeats }
import ./state { opened, State }

pub data ListedAdjustment { key id: Text, status: Status, total: Euros }
pub data Overview { adjustments: List<ListedAdjustment>, paid_in_all: Euros, refusal: Text? }

// Returns none unless this is a settled claim. `refusal` says why this person can't adjust it now.
export query of_claim(user: User, db: State, now: Now, id: Text) -> Overview? {
  viewer = access.viewer(db, user)
  if viewer.find_claim(db, id).saved.adjustment is not none { return none }
  (count, latest) = viewer.latest_of(db, id)
  paid_in_all = (try standing_after(latest.saved)).paid.total
  adjustments = List.filled_by(count, at => {
    found = viewer.find_claim(db, adjustment_id(id, at + 1))
    ListedAdjustment {
      id: found.id,
      status: found.saved.status,
      total: found.saved.payment().total,
    }
  })

  Overview { adjustments, paid_in_all, refusal: refusal(latest, viewer, now) }
}

// What the form needs, to offer parts and work out its estimate.
pub data Choices {
  earlier: Standing,
  steps: Steps,
  offered: Set<PartId>,  // the steps that this person may tick
  hourly_rate: HourlyRate,
  refusal: Text?,
}

export query choices(user: User, db: State, now: Now, claim_id: Text) -> Choices {
  viewer = access.viewer(db, user)
  (_, latest) = viewer.latest_of(db, claim_id)
  earlier = standing_after(latest.saved) else fail calls.invalid(not_settled)
  machine = db.machine(latest.saved.visit.machine_id)
  steps = earlier.steps_and(as_known_to(earlier, machine))
  repeats = Set.of(unpaid_repeats(earlier, machine))
  offered = steps
    .map(step => step.id)
    .filter(id => may_name(viewer.opener(), earlier.rulings.get(id)) and not repeats.has(id))
  Choices {
    earlier,
    steps,
    offered: Set.of(offered),
    hourly_rate: latest.saved.terms.hourly_rate,
    refusal: refusal(latest, viewer, now),
  }
}

pub type Named = List<PartId>
  where not it.is_empty() and Set.of(it).size == it.size, "Tick each part to adjust."

pub data Request { reason: Reason, named: Named }

// Returns the adjustment's number, such as ROS-0001-A1.
export mutation open(edit db: State, edit tx: Tx, claim_id: Text, request: Request) -> Text {
  claim if succeeds {
    db.claims.differs_only_at((old db).claims, result)
      and (old db).claims.row(result) is none
      and db.saved_claim(result) is some(saved)
      and saved.visit.replaced == request.named
      and saved.adjustment?.claim_id == claim_id
      and saved.adjustment?.reason == request.reason
  }

  // The rest is what `State.rules` asks of a new adjustment. `returns _` says that its check of the
  // order neither panics nor hangs.
  claim if succeeds and db.saved_claim(result) is some(saved) {
    saved.status is :waiting and saved.history == [Event(old tx, :sent)]
  }

  claim if succeeds and db.claims.row(result) is some(saved) {
    (old db).is_next_adjustment(result, saved) returns _
      and (old db).is_next_adjustment(result, saved)
  }

  claim if succeeds
      and db.claims.row(result) is some(stored)
      and opened(stored).adjustment is some(it) {
    if old tx.role >= Role.assessor.rank() {
      it.opener is :assessor and not it.past.dealers_people.has(old tx.user_id)
    } else {
      it.opener is :dealer
        and (old db).employers.row(old tx.user_id) == stored.owner
        and it.past.has_room_for_dealer()
        and it.past.is_in_time(old tx.now)
    }
  }

  viewer = access.actor(db, tx)
  (count, latest) = viewer.latest_of(db, claim_id)
  opener = viewer.opener()
  past = past_to_adjust(latest, viewer, tx.now)
  prove opener is :assessor or (past.has_room_for_dealer() and past.is_in_time(tx.now))
  adjustment = Adjustment { claim_id, number: count + 1, opener, reason: request.reason, past }
  machine = db.machine(latest.saved.visit.machine_id)
  next = following(latest.saved, adjustment, request.named, machine, Event(tx, :sent))
  (id, stored) = (adjustment_id(claim_id, count + 1), Private(latest.dealer_code, next))
  prove identical(opened(stored).adjustment, some(adjustment))
  proof comes_next(db, latest, machine, id, stored)
  db.claims.insert(id, stored)
  id
}

// A row that follows its claim's latest is the next one, as `State.rules` looks that up.
proof fn comes_next(
  db: State,
  latest: FoundClaim,
  machine: Machine,
  id: Text,
  next: Private<Claim>,
) {
  require opened(next).adjustment is some(it)
    and it.number >= 1
    and id == adjustment_id(it.claim_id, it.number)
    and latest.id == adjustment_id(it.claim_id, it.number - 1)
    and db.saved_claim(it.claim_id) is some(first)
    and first.adjustment is none
  require latest.is_in(db) and latest.dealer_code == next.owner
  require db.machines.row(opened(next).visit.machine_id) is some(listed)
    and identical(listed, machine)
  require follows(latest.saved, opened(next), machine) returns _
    and follows(latest.saved, opened(next), machine)
  claim db.is_next_adjustment(id, next) returns _ and db.is_next_adjustment(id, next)
}

fn following(
  previous: Claim,
  adjustment: Adjustment,
  named: Named,
  machine: Machine,
  opening: Event,
) -> Claim {
  proved require identical(past_after(previous), some(adjustment.past))
  claim if succeeds {
    follows(previous, result, machine) returns _ and follows(previous, result, machine)
  }

  claim if succeeds { identical(result.adjustment, some(adjustment)) }
  claim if succeeds {
    result.visit.replaced == named and result.visit.machine_id == previous.visit.machine_id
  }

  claim if succeeds { result.status is :waiting and result.history == [opening] }

  earlier = adjustment.past.standing
  steps = earlier.steps_after(as_known_to(earlier, machine), named)
  check_named(adjustment.opener, earlier, steps, named)
  check_paid_once(
    earlier,
    machine,
    steps,
    earlier.payable(named, Map()),
    "Untick the part that needs it.",
  )
  Claim {
    visit: Visit { ..previous.visit, replaced: named },
    terms: Terms { ..previous.terms, steps },
    history: [opening],
    adjustment,
  }
}

const not_settled = "Only a settled claim can be adjusted."

fn refusal(latest: FoundClaim, viewer: Viewer, now: Moment) -> Text? {
  _ = past_to_adjust(latest, viewer, now) catch e { return e.message }
  none
}

// Fails if this person can't open an adjustment now.
fn past_to_adjust(latest: FoundClaim, viewer: Viewer, now: Moment) -> Past {
  claim succeeds
    == (past_after(latest.saved) is some(it)
      and not viewer.has_changed_sides(latest.saved)
      and (viewer.opener() is :assessor or (it.has_room_for_dealer() and it.is_in_time(now))))
  claim if succeeds { identical(past_after(latest.saved), some(result)) }

  past = past_after(latest.saved) else {
    if latest.saved.adjustment is none { fail calls.invalid(not_settled) }

    fail calls.invalid(
      "{latest.id} is still open, and a claim has only one open adjustment at a time."
    )
  }

  if viewer.has_changed_sides(latest.saved) {
    fail calls.forbidden(
      "You've acted for the dealer on this claim, so another assessor has to adjust it."
    )
  }

  if viewer.opener() is :assessor { return past }
  if not past.has_room_for_dealer() {
    fail calls.invalid(
      "A dealer can open up to {max_dealers_adjustments} adjustments for one claim, counting withdrawn ones."
    )
  }

  if not past.is_in_time(now) {
    fail calls.invalid(
      "A dealer has {days_to_adjust} days to adjust a claim after it, or its latest adjustment, is settled. Those have passed."
    )
  }

  past
}

fn check_named(opener: Opener, earlier: Standing, steps: Steps, named: [PartId]) {
  claim succeeds == every id in named {
    steps.any(step => step.id == id) and may_name(opener, earlier.rulings.get(id))
  }

  for id in named {
    part = parts.find(steps, id) else fail calls.invalid(
      "A part that you ticked is on neither this visit nor its machine's list."
    )
    if not may_name(opener, earlier.rulings.get(id)) {
      fail calls.invalid(match opener {
        :dealer => "{part.label()} already stands approved."
        :assessor => "{part.label()} was never ruled on for this visit. Only the dealer can add it."
      })
    }
  }
}
