// A settled claim's adjustments, and opening one, which either side may do. After that it's
// withdrawn, ruled on and settled by the same mutations as a claim.
import calls
import server/backend { Now, Tx, User }
import server/private_rows { Private }
import ../share/parts { PartId, Steps }
import ../share/payment { HourlyRate }
import ../share/ruling { Reason, Status }
import ../share/standing { may_name, Opener, Standing }
import ../share/values { Euros }
import ../share/visit { Visit }
import ./access { FoundClaim }
import ./saved_adjustment {
  Adjustment, adjustment_id, days_to_adjust, max_dealers_adjustments, Past, past_after,
  standing_after,
}
import ./saved_claim { Claim, Event, Terms }
import ./state { State }

pub data ListedAdjustment { key id: Text, status: Status, total: Euros }
pub data Overview { adjustments: List<ListedAdjustment>, paid_in_all: Euros, refusal: Text? }

// Returns none unless this is a settled claim. `refusal` says why this person can't adjust it now.
export query of_claim(user: User, db: State, now: Now, id: Text) -> Overview? {
  viewer = access.viewer(db, user)
  if viewer.find_claim(db, id).saved.adjustment is not none { return none }
  (count, latest) = viewer.latest_of(db, id)
  paid_in_all = (try standing_after(latest.saved)).paid.total
  adjustments = List.filled_by(count, at => {
    found = viewer.find_claim(db, adjustment_id(id, at + 1))
    ListedAdjustment {
      id: found.id,
      status: found.saved.status,
      total: found.saved.payment().total,
    }
  })

  Overview { adjustments, paid_in_all, refusal: refusal(latest, viewer.opener(), now) }
}

// What the form needs, to offer parts and work out its estimate.
pub data Choices {
  opener: Opener,
  earlier: Standing,
  steps: Steps,
  hourly_rate: HourlyRate,
  refusal: Text?,
}

export query choices(user: User, db: State, now: Now, claim_id: Text) -> Choices {
  viewer = access.viewer(db, user)
  (_, latest) = viewer.latest_of(db, claim_id)
  earlier = standing_after(latest.saved) else fail calls.invalid(not_settled)
  Choices {
    opener: viewer.opener(),
    steps: earlier.steps_and(db.machine(latest.saved.visit.machine_id).parts),
    earlier,
    hourly_rate: latest.saved.terms.hourly_rate,
    refusal: refusal(latest, viewer.opener(), now),
  }
}

pub type Named = List<PartId>
  where not it.is_empty() and Set.of(it).size == it.size, "Tick each part to adjust."

pub data Request { reason: Reason, named: Named }

// Returns the adjustment's number, such as ROS-0001-A1.
export mutation open(edit db: State, edit tx: Tx, claim_id: Text, request: Request) -> Text {
  viewer = access.actor(db, tx)
  (count, latest) = viewer.latest_of(db, claim_id)
  (previous, opener) = (latest.saved, viewer.opener())
  past = past_to_adjust(latest, opener, tx.now)
  listed = db.machine(previous.visit.machine_id).parts
  steps = past.standing.steps_after(listed, request.named)
  check_named(opener, past.standing, steps, request.named)
  adjustment = Adjustment { claim_id, number: count + 1, opener, reason: request.reason, past }
  id = adjustment_id(claim_id, adjustment.number)
  db.claims.insert(id, Private(latest.dealer_code, Claim {
    visit: Visit { ..previous.visit, replaced: request.named },
    terms: Terms { ..previous.terms, steps },
    history: [Event(tx, :sent)],
    adjustment,
  }))

  id
}

const not_settled = "Only a settled claim can be adjusted."

fn refusal(latest: FoundClaim, opener: Opener, now: Moment) -> Text? {
  _ = past_to_adjust(latest, opener, now) catch e { return e.message }
  none
}

// Fails if this side can't open an adjustment now.
fn past_to_adjust(latest: FoundClaim, opener: Opener, now: Moment) -> Past {
  past = past_after(latest.saved) else {
    if latest.saved.adjustment is none { fail calls.invalid(not_settled) }

    fail calls.invalid(
      "{latest.id} is still open, and a claim has only one open adjustment at a time."
    )
  }

  if opener is :assessor { return past }
  if not past.has_room_for_dealer() {
    fail calls.invalid(
      "A dealer can open up to {max_dealers_adjustments} adjustments for one claim, counting withdrawn ones."
    )
  }

  if not past.is_in_time(now) {
    fail calls.invalid(
      "A dealer has {days_to_adjust} days to adjust a claim after it, or its latest adjustment, is settled. Those have passed."
    )
  }

  past
}

fn check_named(opener: Opener, earlier: Standing, steps: Steps, named: [PartId]) {
  for id in named {
    part = parts.find(steps, id) else fail calls.invalid(
      "A part that you ticked is on neither this visit nor its machine's list."
    )
    if not may_name(opener, earlier.rulings.get(id)) {
      fail calls.invalid(match opener {
        :dealer => "{part.label()} already stands approved."
        :assessor => "{part.label()} was never ruled on for this visit. Only the dealer can add it."
      })
    }
  }
}
