// Finds a machine's date on record. It's never saved, so it follows the claims as they stand.
import time { Date }
import server/backend { User }
import ../share/installation { DateOnRecord, moved_date, MovedDate }
import ../share/visit { serial_key }
import ./access { Viewer }
import ./roles { Role }
import ./saved_claim { Claim }
import ./state { opened, State }

// The notice for a claim's page. An adjustment gets its claim's, since it has the same visit.
export query notice(user: User, db: State, id: Text) -> MovedDate? {
  // An assessor always gets an answer, and no claim with an earlier date is overlooked.
  claim if db.claims.has(id) and user.role >= Role.assessor.rank() { succeeds }
  claim if succeeds and db.saved_claim(id) is some(own) {
    every other_id: Text {
      if db.claims.row(other_id) is some(other)
          and access.may_see(db, user, other.owner)
          and other_id != own.adjustment?.claim_id
          and is_for(opened(other), own.visit.machine_id, own.visit.serial)
          and opened(other).visit.installed_on < own.visit.installed_on {
        result is some(moved) and moved.on_record.installed_on <= opened(other).visit.installed_on
      }
    }
  }

  // A notice is true, and names no claim that this person may not see.
  claim if succeeds and result is some(moved) {
    db.saved_claim(id) is some(own)
      and db.claims.row(moved.on_record.claim_id) is some(source)
      and access.may_see(db, user, source.owner)
      and is_for(opened(source), own.visit.machine_id, own.visit.serial)
      and opened(source).visit.installed_on == moved.on_record.installed_on
      and moved.on_record.installed_on < own.visit.installed_on
  }

  viewer = access.viewer(db, user)
  saved = viewer.find_claim(db, id).saved
  (entered, own_id) = (saved.visit, saved.adjustment?.claim_id else id)
  on_record = try earliest(db, viewer, entered.machine_id, entered.serial, own_id)
  moved_date(on_record, entered.installed_on, saved.terms.model.warranty_months, entered.visited_on)
}

// For a form, where the model and the serial number may still be blank. `own_id` is the claim
// that's being corrected, and is blank for a new one.
export query of_machine(
  user: User,
  db: State,
  machine_id: Text,
  serial: Text,
  own_id: Text,
) -> DateOnRecord? {
  claim if succeeds {
    is_on_record(db, access.viewer(db, user), machine_id, serial, own_id, result)
  }

  claim if succeeds and result is some(found) {
    db.claims.row(found.claim_id) is some(source) and access.may_see(db, user, source.owner)
  }

  earliest(db, access.viewer(db, user), machine_id, serial, own_id)
}

spec fn is_for(saved: Claim, machine_id: Str, serial: Str) -> Bool {
  saved.is_standing_claim()
    and saved.visit.machine_id == machine_id
    and serial_key(saved.visit.serial) == serial_key(serial)
}

// Of the claims that count, the one on record has the earliest date, and was sent first.
spec fn is_on_record(
  db: State,
  viewer: Viewer,
  machine_id: Str,
  serial: Str,
  own_id: Str,
  answer: DateOnRecord?,
) -> Bool {
  found = answer
    else return every id: Text { not counts(db, viewer, machine_id, serial, own_id, id) }
  source = db.saved_claim(found.claim_id) else return false
  counts(db, viewer, machine_id, serial, own_id, found.claim_id)
    and source.visit.installed_on == found.installed_on
    and every id: Text {
      if counts(db, viewer, machine_id, serial, own_id, id) and db.saved_claim(id) is some(other) {
        found.installed_on < other.visit.installed_on
          or (found.installed_on == other.visit.installed_on
            and source.history[0].at <= other.history[0].at)
      }
    }
}

spec fn counts(
  db: State,
  viewer: Viewer,
  machine_id: Str,
  serial: Str,
  own_id: Str,
  id: Text,
) -> Bool {
  id != own_id
    and db.claims.row(id) is some(stored)
    and viewer.sees(stored.owner)
    and is_for(opened(stored), machine_id, serial)
}

// Only the claims that the viewer may see count, or a dealer could learn of another's.
fn earliest(db: State, viewer: Viewer, machine_id: Str, serial: Str, own_id: Str) -> DateOnRecord? {
  claim succeeds and is_on_record(db, viewer, machine_id, serial, own_id, result)

  var candidates = List<Candidate>()
  ids = viewer.claim_ids_with_serial(db, serial)
  for at, id in ids {
    invariant every it in candidates {
      counts(db, viewer, machine_id, serial, own_id, it.id) and it.is_in(db)
    }

    invariant every done in ids[..at] {
      if counts(db, viewer, machine_id, serial, own_id, done) {
        any it in candidates { it.id == done }
      }
    }

    other = viewer.find_claim(db, id).saved
    if id == own_id or other.visit.machine_id != machine_id { continue }
    candidates.push(Candidate {
      id,
      installed_on: other.visit.installed_on,
      sent_at: other.history[0].at,
    })
  }

  // Of two that were sent in the same instant, ROS-9999 comes before ROS-10000.
  first = try candidates.min_by(it => (it.installed_on, it.sent_at, it.id.size))
  DateOnRecord { installed_on: first.installed_on, claim_id: first.id }
}

data Candidate { id: Text, installed_on: Date, sent_at: Moment }

spec fn Candidate.is_in(self, db: State) -> Bool {
  db.saved_claim(@id) is some(saved)
    and saved.visit.installed_on == @installed_on
    and saved.history[0].at == @sent_at
}
