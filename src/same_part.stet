// A part that's removed from its list and added back has a new id. It's the same part to a visit if
// it came back under the number that the visit shows for it.
import unicode { name_key }
import ../share/machine { Machine }
import ../share/parts { Part, PartDetails, PartId, Parts }
import ../share/standing { Standing }

// Gives the id that each of these saved steps last had on its machine's list.
pub fn latest_ids(machine: Machine, saved: [Part]) -> List<PartId> {
  claim result.size == saved.size

  (added_under, listed) =
    (ids_by_first_number(machine, saved), Set.of(machine.parts.map(it => it.id)))
  saved.map(step => {
    var id = step.id
    for later in added_under.get(name_key(step.details.number)) else [] {
      // One that was listed beside it is another part. Earlier releases didn't record a removal.
      if not listed.has(id) and later >= (machine.next_id_at_removal.get(id) else id + 1) {
        id = later
      }
    }

    id
  })
}

// Each list is in the order of adding. Earlier releases didn't record a first number, so the
// earliest that's known stands for it.
fn ids_by_first_number(machine: Machine, saved: [Part]) -> Map<Text, List<PartId>> {
  var numbers = copy machine.first_numbers
  for part in saved + machine.parts { _ = numbers.get_or_insert(part.id, part.details.number) }
  var ids = Map<Text, List<PartId>>()
  for id, number in numbers { ids.get_or_insert(name_key(number), []).push(id) }
  for _, edit added in ids { added.sort() }
  ids
}

// The maker's list, with the visit's own id for each part that has been added back.
pub fn as_known_to(visit: Standing, machine: Machine) -> Parts {
  var own_ids = Map<PartId, PartId>()
  for at, latest in latest_ids(machine, visit.steps) {
    _ = own_ids.get_or_insert(latest, visit.steps[at].id)
  }

  known = machine.parts.map(part => Part {
    id: own_ids.get(part.id) else part.id,
    details: PartDetails {
      ..part.details,
      behind: part.details.behind.map(id => own_ids.get(id) else id),
    },
  })

  Parts.of(known) else panic("no two listed parts are the same step")
}

// Those of one visit's parts that another visit has too.
pub fn also_among(machine: Machine, ours: [Part], theirs: [Part]) -> List<Part> {
  latest = latest_ids(machine, ours + theirs)

  // Two visits may show one id under different numbers, and only one of those be added back.
  their_ids = Set.of(latest[ours.size..] + theirs.map(part => part.id))
  var shared = List<Part>()
  for at, part in ours {
    if their_ids.has(part.id) or their_ids.has(latest[at]) { shared.push(part) }
  }

  shared
}
