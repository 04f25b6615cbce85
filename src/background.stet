// What's shown beside a claim: who has done what to it, and the machine's other claims.
import time { Date }
import server/backend { User }
import ../share/parts { Part }
import ../share/ruling { Status }
import ./access { FoundClaim, Viewer }
import ./account
import ./same_part { also_among }
import ./saved_adjustment { standing_after }
import ./saved_claim { Act, Claim }
import ./state { State }

pub data HistoryLine { at: Moment, text: Text }

// `same_parts` names the parts that were replaced on both visits.
pub data OtherClaim { key id: Text, visited_on: Date, status: Status, same_parts: List<Text> }

pub data Background {
  history: List<HistoryLine>,
  other_claims: List<OtherClaim>,
  unlisted_claims: Int,  // how many more there are, whose visits are further from this one
}

const max_other_claims = 20

export query of_claim(user: User, db: State, id: Text) -> Background {
  viewer = access.viewer(db, user)
  found = viewer.find_claim(db, id)
  saved = found.saved
  (own_id, ours) = (saved.adjustment?.claim_id else id, replaced_parts(db, viewer, found))
  others = viewer.claim_ids_with_serial(db, saved.visit.serial).filter(other => other != own_id)
  var nearest =
    others.map(other => (days_apart(saved, viewer.find_claim(db, other).saved), copy other))
  nearest.sort()
  nearest.truncate(max_other_claims)
  Background {
    history: saved.history.map(event => HistoryLine {
      at: event.at,
      text: "{account.name_of(db, event.user_id)} {describe(saved, event.act)}",
    }),
    other_claims: nearest
      .map(((_, other)) => OtherClaim(db, viewer, other, saved.visit.machine_id, ours))
      .sorted_by(other => other.visited_on),
    unlisted_claims: others.size - nearest.size,
  }
}

fn days_apart(this: Claim, other: Claim) -> Int {
  (this.visit.visited_on.day_number() - other.visit.visited_on.day_number()).abs()
}

fn describe(saved: Claim, act: Act) -> Text {
  match act {
    :sent => if saved.adjustment is none { "sent the claim" } else { "opened the adjustment" }
    :corrected => "corrected it"
    :withdrew => "withdrew it"
    :settled => "settled it"
    :ruled(id, ruling) => {
      part =
        saved.terms.steps.first_where(step => step.id == id) else panic("a ruling fixes the terms")
      if ruling is :refused(reason) {
        "refused {part.label()}: {reason}"
      } else {
        "approved {part.label()}"
      }
    }
  }
}

// A claim's include those that its settled adjustments added. An adjustment's are those that it
// names.
fn replaced_parts(db: State, viewer: Viewer, found: FoundClaim) -> List<Part> {
  saved = found.saved
  if saved.adjustment is none
      and standing_after(viewer.latest_of(db, found.id).1.saved) is some(now) {
    return now.steps.filter(step => now.rulings.has(step.id))
  }

  saved.terms.steps.filter(step => saved.visit.replaced.has(step.id))
}

fn OtherClaim.new(db: State, viewer: Viewer, id: Str, machine_id: Str, ours: [Part]) -> OtherClaim {
  other = viewer.find_claim(db, id)
  on_both: List<Part> = if other.saved.visit.machine_id == machine_id {
    also_among(db.machine(machine_id), ours, replaced_parts(db, viewer, other))
  } else {
    []
  }

  OtherClaim {
    id,
    visited_on: other.saved.visit.visited_on,
    status: other.saved.status,
    same_parts: on_both.map(step => step.label()),
  }
}
