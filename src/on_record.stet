// Finds a machine's date on record. It's never saved, so it follows the claims as they stand.
import time { Date }
import server/backend { User }
import ../share/installation { DateOnRecord, moved_date, MovedDate }
import ./access { Viewer }
import ./state { State }

// The notice for a claim's page. An adjustment gets its claim's, since it has the same visit.
export query notice(user: User, db: State, id: Text) -> MovedDate? {
  viewer = access.viewer(db, user)
  saved = viewer.find_claim(db, id).saved
  (entered, own_id) = (saved.visit, saved.adjustment?.claim_id else id)
  on_record = try earliest(db, viewer, entered.machine_id, entered.serial, own_id)
  moved_date(on_record, entered.installed_on, saved.terms.model.warranty_months, entered.visited_on)
}

// For a form, where the model and the serial number may still be blank. `own_id` is the claim
// that's being corrected, and is blank for a new one.
export query of_machine(
  user: User,
  db: State,
  machine_id: Text,
  serial: Text,
  own_id: Text,
) -> DateOnRecord? {
  earliest(db, access.viewer(db, user), machine_id, serial, own_id)
}

// Only the claims that the viewer may see count, or a dealer could learn of another's.
fn earliest(db: State, viewer: Viewer, machine_id: Str, serial: Str, own_id: Str) -> DateOnRecord? {
  var best: Rank? = none
  for id in viewer.claim_ids_with_serial(db, serial) {
    other = viewer.find_claim(db, id).saved
    if id == own_id or other.visit.machine_id != machine_id { continue }
    rank: Rank = (other.visit.installed_on, other.history[0].at, id.size, id)
    if best is some(so_far) and so_far <= rank { continue }
    best = rank
  }

  (installed_on, _, _, claim_id) = try best
  DateOnRecord { installed_on, claim_id }
}

// A claim's installation date, when it was sent, and its number's length and text. So of two that
// were sent in the same instant, ROS-9999 comes before ROS-10000.
type Rank = (Date, Moment, Int, Text)
