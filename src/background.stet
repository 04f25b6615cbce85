// What's shown beside a claim: who has done what to it, and the machine's other claims.
import time { Date }
import server/backend { User }
import ../share/ruling { Status }
import ./access { FoundClaim }
import ./account
import ./saved_claim { Act, Claim }
import ./state { State }

pub data HistoryLine { at: Moment, text: Text }

// `same_parts` names the parts that were replaced on both visits.
pub data OtherClaim { key id: Text, visited_on: Date, status: Status, same_parts: List<Text> }

pub data Background {
  history: List<HistoryLine>,
  other_claims: List<OtherClaim>,
  unlisted_claims: Int,  // how many more there are, whose visits are further from this one
}

const max_other_claims = 20

export query of_claim(user: User, db: State, id: Text) -> Background {
  viewer = access.viewer(db, user)
  saved = viewer.find_claim(db, id).saved
  others = viewer.claim_ids_with_serial(db, saved.visit.serial).filter(other => other != id)
  var nearest =
    others.map(other => (days_apart(saved, viewer.find_claim(db, other).saved), copy other))
  nearest.sort()
  nearest.truncate(max_other_claims)
  Background {
    history: saved.history.map(event => HistoryLine {
      at: event.at,
      text: "{account.name_of(db, event.user_id)} {describe(saved, event.act)}",
    }),
    other_claims: nearest
      .map(((_, other)) => OtherClaim(saved, viewer.find_claim(db, other)))
      .sorted_by(other => other.visited_on),
    unlisted_claims: others.size - nearest.size,
  }
}

fn days_apart(this: Claim, other: Claim) -> Int {
  (this.visit.visited_on.day_number() - other.visit.visited_on.day_number()).abs()
}

fn describe(saved: Claim, act: Act) -> Text {
  match act {
    :sent => "sent the claim"
    :corrected => "corrected it"
    :withdrew => "withdrew it"
    :settled => "settled it"
    :ruled(id, ruling) => {
      part =
        saved.terms.steps.first_where(step => step.id == id) else panic("a ruling fixes the terms")
      if ruling is :refused(reason) {
        "refused {part.label()}: {reason}"
      } else {
        "approved {part.label()}"
      }
    }
  }
}

fn OtherClaim.new(this: Claim, other: FoundClaim) -> OtherClaim {
  (ours, theirs) = (this.visit, other.saved.visit)
  on_both = this.terms.steps.filter(
    step => ours.machine_id == theirs.machine_id
      and ours.replaced.has(step.id)
      and theirs.replaced.has(step.id)
  )
  OtherClaim {
    id: other.id,
    visited_on: theirs.visited_on,
    status: other.saved.status,
    same_parts: on_both.map(step => step.label()),
  }
}
