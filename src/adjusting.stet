// Opening an adjustment of a settled claim, which either side may do. After that it's withdrawn,
// ruled on and settled by the same mutations as a claim.
import calls
import server/backend { Tx }
import server/private_rows { Private }
import ../share/parts { PartId, Steps }
import ../share/ruling { Reason }
import ../share/standing { may_name, Opener, Standing }
import ../share/visit { Visit }
import ./access { FoundClaim }
import ./saved_adjustment { Adjustment, adjustment_id, Past, past_after }
import ./saved_claim { Claim, Event, Terms }
import ./state { State }

pub type Named = List<PartId>
  where not it.is_empty() and Set.of(it).size == it.size, "Tick each part to adjust."

pub data Request { reason: Reason, named: Named }

// Returns the adjustment's number, such as ROS-0001-A1.
export mutation open(edit db: State, edit tx: Tx, claim_id: Text, request: Request) -> Text {
  viewer = access.actor(db, tx)
  (count, latest) = viewer.latest_of(db, claim_id)
  (previous, opener) = (latest.saved, viewer.opener())
  past = past_to_adjust(latest)
  listed = db.machine(previous.visit.machine_id).parts
  steps = past.standing.steps_after(listed, request.named)
  check_named(opener, past.standing, steps, request.named)
  adjustment = Adjustment { claim_id, number: count + 1, opener, reason: request.reason, past }
  id = adjustment_id(claim_id, adjustment.number)
  db.claims.insert(id, Private(latest.dealer_code, Claim {
    visit: Visit { ..previous.visit, replaced: request.named },
    terms: Terms { ..previous.terms, steps },
    history: [Event(tx, :sent)],
    adjustment,
  }))

  id
}

fn past_to_adjust(latest: FoundClaim) -> Past {
  past_after(latest.saved) else fail calls.invalid(
    if latest.saved.adjustment is none {
      "Only a settled claim can be adjusted."
    } else {
      "{latest.id} is still open, and a claim has only one open adjustment at a time."
    }
  )
}

fn check_named(opener: Opener, earlier: Standing, steps: Steps, named: [PartId]) {
  for id in named {
    part = parts.find(steps, id) else fail calls.invalid(
      "A part that you ticked is on neither this visit nor its machine's list."
    )
    if not may_name(opener, earlier.rulings.get(id)) {
      fail calls.invalid(match opener {
        :dealer => "{part.label()} already stands approved."
        :assessor => "{part.label()} was never ruled on for this visit. Only the dealer can add it."
      })
    }
  }
}
