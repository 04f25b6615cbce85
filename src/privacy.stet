// Proves that asking for a claim by its number tells a dealer nothing about another dealer's.
// Nothing calls this code. The lists walk the table, which this kind of proof can't follow, so
// access.tests tries those.
import calls { CallError }
import error
import server/backend { User }
import server/private_rows { Private }
import ./claims { ShownClaim }
import ./roles { Role }
import ./saved_claim { Claim }
import ./state { State }

type Outcome = shown(ShownClaim) | refused(CallError) | failed(error.Error)

fn outcome_of(user: User, db: State, id: Text) -> Outcome {
  :shown(claims.one(user, db, id) catch failure {
    return match failure {
      CallError(refusal) => :refused(refusal)
      error.Error(fault) => :failed(fault)
    }
  })
}

// Whether another dealer's claim exists, and whatever it says, the reply is the same. That covers
// each refusal too.
pub fn hidden_claim_changes_no_reply(
  edit db: State,
  user: User,
  asked_id: Text,
  hidden_id: Text,
  hidden: Private<Claim>,
) -> ProofOnly<Bool> fails nothing {
  claim result

  // This doesn't ask access.stet who may see the claim, or a mistake there would change the rule.
  may_see = user.role >= Role.assessor.rank() or db.employers.get(user.id) == hidden.owner
  if may_see or db.claims.has(hidden_id) { return proof_only(true) }

  without = outcome_of(user, db, asked_id)
  db.claims.put(hidden_id, hidden)
  proof_only(identical(without, outcome_of(user, db, asked_id)))
}
