// One claim or adjustment, as its dealer or an assessor is shown it.
import time { Date }
import server/backend { User }
import ../share/installation { warranty_ended_on }
import ../share/machine { Model }
import ../share/parts { PartId }
import ../share/ruling { Ruling, Status }
import ../share/standing { Opener }
import ../share/statement { Statement }
import ../share/visit { Visit }
import ./access { FoundClaim }
import ./state { opened, State }

// What a decision on a whole claim rests on. Every change to the claim gives it a new number.
pub data ClaimVersion { id: Text, number: Int }

// What a ruling on one part rests on. A ruling on another part doesn't put it out of date.
pub data PartVersion { claim_id: Text, corrections: Int, part: PartId, ruling: Ruling? }

pub fn version(found: FoundClaim) -> ClaimVersion {
  ClaimVersion { id: found.id, number: found.saved.history.size }
}

pub fn part_version(found: FoundClaim, part: PartId) -> PartVersion {
  corrections = found.saved.corrections()
  PartVersion { claim_id: found.id, corrections, part, ruling: found.saved.rulings.get(part) }
}

pub data ShownAdjustment { claim_id: Text, opener: Opener, reason: Text }

pub data ShownClaim {
  id: Text,
  adjustment: ShownAdjustment?,
  dealer: Text,
  model: Model,
  visit: Visit,
  warranty_ended_on: Date?,  // if that was before the visit
  status: Status,
  statement: Statement,
  version: ClaimVersion,
  part_versions: List<PartVersion>,
  may_assess: Bool,
  may_withdraw: Bool,
  amend_refusal: Text?,  // why this person can't correct it
}

export query one(user: User, db: State, id: Text) -> ShownClaim {
  claim if succeeds {
    db.claims.row(id) is some(stored)
      and access.may_see(db, user, stored.owner)
      and result.status == opened(stored).status
      and result.statement == opened(stored).statement()
  }

  claim if succeeds and db.saved_claim(id)?.settled_for is some(paid) {
    result.statement.payment == paid
  }

  viewer = access.viewer(db, user)
  found = viewer.find_claim(db, id)
  saved = found.saved
  ShownClaim {
    id,
    adjustment: saved.adjustment.map(it => ShownAdjustment {
      claim_id: it.claim_id,
      opener: it.opener,
      reason: it.reason,
    }),
    dealer: db.dealer(found.dealer_code).name,
    model: saved.terms.model,
    visit: saved.visit,
    warranty_ended_on: warranty_ended_on(
      saved.visit.installed_on, saved.terms.model.warranty_months, saved.visit.visited_on,
    ),
    status: saved.status,
    statement: saved.statement(),
    version: version(found),
    part_versions: saved.visit.replaced.map(part => part_version(found, part)),
    may_assess: viewer.refusal(saved, :assess) is none,
    may_withdraw: viewer.refusal(saved, :withdraw) is none,
    amend_refusal: viewer.refusal(saved, :correct),
  }
}
