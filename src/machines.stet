// The maker's machines, and each one's parts list.
import calls { Edit, Seen }
import unicode { name_key }
import server/backend { Staff, Tx, User }
import ../share/machine { Machine, Model }
import ../share/parts { max_parts, Part, PartDetails, PartId, Parts }
import ./access
import ./example_machine { example_machine }
import ./same_part { note_first_number, note_removal }
import ./state { State }

pub data MachineSummary { key id: Text, model: Model, part_count: Int }
pub data PartsList { model: Model, parts: Parts }

export query list(user: User, db: State) -> List<MachineSummary> {
  access.viewer(db, user)
    .machines(db)
    .map(((id, saved)) => MachineSummary { id, model: saved.model, part_count: saved.parts.size })
}

export query parts_list(user: User, db: State, id: Text) -> PartsList {
  saved = access.viewer(db, user).find_machine(db, id)
  PartsList { model: saved.model, parts: saved.parts }
}

// The id is blank until the dealer has chosen a machine.
export query parts_to_tick(user: User, db: State, id: Text) -> Parts {
  viewer = access.viewer(db, user)
  if id.is_empty() { [] } else { viewer.find_machine(db, id).parts }
}

// A maker's models have most of their parts in common, so a new one can start from another's list.
export mutation add(
  _: Staff,
  edit db: State,
  edit tx: Tx,
  model: Model,
  copy_of: Text? = none,
) -> Text {
  id = tx.new_id()
  check_name_is_free(db, id, model.name)
  added = if copy_of is some(original) {
    copied = db.machine(original)
    mended = copied.parts.map(part => Part { ..part, details: part.details.without_repeats() })
    Machine { ..copied, model, parts: Parts.of(mended) else panic("the steps are the same") }
  } else {
    Machine { model }
  }

  db.machines.insert(id, added)
  id
}

export mutation add_example(_: Staff, edit db: State, edit tx: Tx) -> Text {
  (id, example) = (tx.new_id(), example_machine())
  check_name_is_free(db, id, example.model.name)
  db.machines.insert(id, example)
  id
}

export mutation update(_: Staff, edit db: State, id: Text, change: Edit<Model>) -> Model {
  saved = db.machine(id)
  model = change.over(saved.model)
  check_name_is_free(db, id, model.name)
  db.machines.put(id, Machine { ..saved, model })
  model
}

fn check_name_is_free(db: State, id: Str, name: Str) {
  if db.machines.find(it => it.name, name_key(name)) is some((other_id, _)) and other_id != id {
    fail calls.invalid("Another machine has that name.", field: "name")
  }
}

export mutation add_part(_: Staff, edit db: State, id: Text, details: PartDetails) {
  var saved = db.machine(id)
  if saved.parts.size == max_parts {
    fail calls.invalid("A machine can list up to {max_parts} parts.")
  }

  saved.parts = with_part(saved.parts, Part { id: saved.next_part_id, details })
  saved.next_part_id += 1
  db.machines.put(id, saved)
}

export mutation update_part(
  _: Staff,
  edit db: State,
  id: Text,
  part_id: PartId,
  change: Edit<PartDetails>,
) -> PartDetails {
  var saved = db.machine(id)
  part = parts.find(saved.parts, part_id) else fail calls.not_found("That part has been removed.")
  details = change.over(part.details)
  saved.parts = with_part(saved.parts, Part { id: part_id, details })
  if details.number != part.details.number { note_first_number(edit saved, part) }
  db.machines.put(id, saved)
  details
}

export mutation remove_part(_: Staff, edit db: State, id: Text, seen: Seen<Part>) {
  var saved = db.machine(id)
  part = parts.find(saved.parts, seen.value.id) else return
  seen.check_unchanged(part)
  if saved.parts.first_where(other => other.is_behind(part.id)) is some(other) {
    fail calls.invalid("This has to come off before {other.label()}. Change that part first.")
  }

  saved.parts = saved.parts.filter(other => other.id != part.id)
  note_removal(edit saved, part)
  db.machines.put(id, saved)
}

// Returns the list with this part added, or in place of the one that has its id.
fn with_part(listed: [Part], part: Part) -> Parts {
  number = name_key(part.details.number)
  twin =
    listed.first_where(other => other.id != part.id and name_key(other.details.number) == number)
  if twin is some(other) {
    fail calls.invalid("{other.details.name} has that number.", field: "number")
  }

  var named = Set<PartId>()
  for id in part.details.behind {
    step = parts.find(listed, id) else fail calls.invalid(
      "One of the parts that come off first has been removed from the list."
    )
    if not named.add(id) {
      fail calls.invalid("{step.label()} is named twice under Must come off first.")
    }
  }

  var changed = listed.map(other => if other.id == part.id { part } else { other })
  if not changed.has(part) { changed.push(part) }
  parts.put_in_order(changed) else fail calls.invalid(
    "That makes a loop: {part.details.name} would have to come off before itself."
  )
}
