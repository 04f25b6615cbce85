// Recognizes a part that was removed from its list and added back, which gives it a new id. It's
// the same part to a visit if it came back under the number that the visit shows for it.
import unicode { name_key }
import ../share/machine { Machine }
import ../share/parts { Part, PartDetails, PartId, Parts }
import ../share/standing { Standing }
import ./saved_twice { paid_first }

// ## What a machine remembers

// `part` is as it was before its number was edited.
pub fn note_first_number(edit machine: Machine, part: Part) {
  _ = machine.first_numbers.get_or_insert(part.id, part.details.number)
}

pub fn note_removal(edit machine: Machine, part: Part) {
  note_first_number(edit machine, part)
  machine.next_id_at_removal[part.id] = machine.next_part_id
}

// Whether the part `added` came onto the list only after the part `removed` had left it. Two parts
// that were listed together are never the same part.
fn came_after(machine: Machine, added: PartId, removed: PartId) -> Bool {
  if machine.next_id_at_removal.get(removed) is some(next_id) { return added >= next_id }

  // Earlier releases didn't note a removal, so all that's known is which part was added later.
  added > removed
}

// For each number, the parts that were added under it, in the order of adding. Earlier releases
// didn't note a first number, so the earliest that's known stands for it.
fn ids_by_first_number(machine: Machine, saved: [Part]) -> Map<Text, List<PartId>> {
  var numbers = copy machine.first_numbers
  for part in saved + machine.parts { _ = numbers.get_or_insert(part.id, part.details.number) }
  var ids = Map<Text, List<PartId>>()
  for id, number in numbers { ids.get_or_insert(name_key(number), []).push(id) }
  for _, edit added in ids { added.sort() }
  ids
}

// ## Recognizing a part

// Gives the id that each of these saved steps last had on its machine's list. Two steps that get
// the same one are the same part.
pub fn latest_ids(machine: Machine, saved: [Part]) -> List<PartId> {
  claim result.size == saved.size

  added_under = ids_by_first_number(machine, saved)
  listed = Set.of(machine.parts.map(part => part.id))
  saved.map(step => {
    // It may have been removed and added back several times.
    var id = step.id
    for added in added_under.get(name_key(step.details.number)) else [] {
      if not listed.has(id) and came_after(machine, added, removed: id) { id = added }
    }

    id
  })
}

// For each of the visit's parts, this maps its latest id to the one that the visit knows it by.
pub fn own_ids_by_latest(visit: Standing, machine: Machine) -> Map<PartId, PartId> {
  claim every _, own in result { visit.steps.any(step => step.id == own) }

  steps = paid_first(visit)
  var own_ids = Map<PartId, PartId>()
  for at, latest in latest_ids(machine, steps) {
    invariant every _, own in own_ids { visit.steps.any(step => step.id == own) }

    _ = own_ids.get_or_insert(latest, steps[at].id)
  }

  own_ids
}

// The maker's list, with the visit's own id for each part that has been added back.
pub fn as_known_to(visit: Standing, machine: Machine) -> Parts {
  // Only ids change, and only to the visit's own.
  claim result.size == machine.parts.size
  claim every at in 0..result.size {
    result[at].details
      == PartDetails { ..machine.parts[at].details, behind: result[at].details.behind }
  }

  claim every at in 0..result.size {
    result[at].id == machine.parts[at].id or visit.steps.any(step => step.id == result[at].id)
  }

  claim every at in 0..result.size {
    every other in 0..result.size {
      result[at].is_behind(result[other].id) == machine.parts[at].is_behind(machine.parts[other].id)
    }
  }

  own_ids = own_ids_by_latest(visit, machine)
  known = machine.parts.map(part => Part {
    id: own_ids.get(part.id) else part.id,
    details: PartDetails {
      ..part.details,
      behind: part.details.behind.map(id => own_ids.get(id) else id),
    },
  })

  Parts.of(known) else panic("no two listed parts are the same step")
}

// Those of one visit's parts that another visit has too.
pub fn also_among(machine: Machine, ours: [Part], theirs: [Part]) -> List<Part> {
  latest = latest_ids(machine, ours + theirs)

  // Two visits may show one id under different numbers, and only one of those be added back.
  their_ids = Set.of(latest[ours.size..] + theirs.map(part => part.id))
  var shared = List<Part>()
  for at, part in ours {
    if their_ids.has(part.id) or their_ids.has(latest[at]) { shared.push(part) }
  }

  shared
}
