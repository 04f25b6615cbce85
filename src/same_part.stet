// A part that's removed from its list and added back has a new id. It's the same part to a visit if
// it came back under the number that the visit shows for it.
import calls
import unicode { name_key }
import ../share/machine { Machine }
import ../share/parts { Part, PartDetails, PartId, Parts, Steps, steps_for }
import ../share/standing { Standing }

// Gives the id that each of these saved steps last had on its machine's list.
fn latest_ids(machine: Machine, saved: [Part]) -> List<PartId> {
  claim result.size == saved.size

  (added_under, listed) =
    (ids_by_first_number(machine, saved), Set.of(machine.parts.map(it => it.id)))
  saved.map(step => {
    var id = step.id
    for later in added_under.get(name_key(step.details.number)) else [] {
      // One that was listed beside it is another part. Earlier releases didn't record a removal.
      if not listed.has(id) and later >= (machine.next_id_at_removal.get(id) else id + 1) {
        id = later
      }
    }

    id
  })
}

// Each list is in the order of adding. Earlier releases didn't record a first number, so the
// earliest that's known stands for it.
fn ids_by_first_number(machine: Machine, saved: [Part]) -> Map<Text, List<PartId>> {
  var numbers = copy machine.first_numbers
  for part in saved + machine.parts { _ = numbers.get_or_insert(part.id, part.details.number) }
  var ids = Map<Text, List<PartId>>()
  for id, number in numbers { ids.get_or_insert(name_key(number), []).push(id) }
  for _, edit added in ids { added.sort() }
  ids
}

// If the visit has a part twice, the one that's been paid for stands for it.
fn own_ids_by_latest(visit: Standing, machine: Machine) -> Map<PartId, PartId> {
  claim every _, own in result { visit.steps.any(step => step.id == own) }

  (parts, steps) = paid_for(visit.steps, visit.approved())
  in_order = parts + steps + visit.steps
  var own_ids = Map<PartId, PartId>()
  for at, latest in latest_ids(machine, in_order) {
    invariant every _, own in own_ids { visit.steps.any(step => step.id == own) }

    _ = own_ids.get_or_insert(latest, in_order[at].id)
  }

  own_ids
}

// Returns the parts whose prices are paid, and the steps whose minutes are.
fn paid_for(steps: Steps, approved: [PartId]) -> (List<Part>, List<Part>) {
  ids = Set.of(approved)
  (steps.filter(step => ids.has(step.id)), steps_for(steps, approved))
}

// The maker's list, with the visit's own id for each part that has been added back.
pub fn as_known_to(visit: Standing, machine: Machine) -> Parts {
  // Only ids change, and only to the visit's own.
  claim result.size == machine.parts.size
  claim every at in 0..result.size {
    result[at].details
      == PartDetails { ..machine.parts[at].details, behind: result[at].details.behind }
  }

  claim every at in 0..result.size {
    result[at].id == machine.parts[at].id or visit.steps.any(step => step.id == result[at].id)
  }

  claim every at in 0..result.size {
    every other in 0..result.size {
      result[at].is_behind(result[other].id) == machine.parts[at].is_behind(machine.parts[other].id)
    }
  }

  own_ids = own_ids_by_latest(visit, machine)
  known = machine.parts.map(part => Part {
    id: own_ids.get(part.id) else part.id,
    details: PartDetails {
      ..part.details,
      behind: part.details.behind.map(id => own_ids.get(id) else id),
    },
  })

  Parts.of(known) else panic("no two listed parts are the same step")
}

// Those of one visit's parts that another visit has too.
pub fn also_among(machine: Machine, ours: [Part], theirs: [Part]) -> List<Part> {
  latest = latest_ids(machine, ours + theirs)

  // Two visits may show one id under different numbers, and only one of those be added back.
  their_ids = Set.of(latest[ours.size..] + theirs.map(part => part.id))
  var shared = List<Part>()
  for at, part in ours {
    if their_ids.has(part.id) or their_ids.has(latest[at]) { shared.push(part) }
  }

  shared
}

// ## A visit that has a part twice
// Earlier releases took a part that was added back for a new one, so an adjustment may have saved
// it under both ids. What they settled stays paid, but nothing more is paid twice.

// The visit's second copies of its parts, apart from any that stand approved.
pub fn unpaid_repeats(visit: Standing, machine: Machine) -> List<PartId> {
  kept = Set.of(own_ids_by_latest(visit, machine).values() + visit.approved())
  visit.steps.map(step => step.id).filter(id => not kept.has(id))
}

// Fails if paying the visit for `approved` would pay something a second time.
pub fn check_paid_once(
  visit: Standing,
  machine: Machine,
  all_steps: Steps,
  approved: [PartId],
  advice: Str,
) {
  (parts_before, steps_before) = paid_for(all_steps, visit.approved())
  (parts, steps) = paid_for(all_steps, approved)
  for (before, after) in [(parts_before, parts), (steps_before, steps)] {
    part = new_repeat(machine, before, after) else continue
    fail calls.invalid(
      "{part.label()} was removed and added back, so this would pay for it twice. {advice}"
    )
  }
}

fn new_repeat(machine: Machine, before: [Part], after: [Part]) -> Part? {
  (latest, was_paid) = (latest_ids(machine, after), Set.of(before.map(part => part.id)))
  var copies = Map<PartId, Int>()
  for id in latest { copies.get_or_insert(id, 0) += 1 }
  for at, part in after {
    if copies.get(latest[at]) != 1 and not was_paid.has(part.id) { return part }
  }

  none
}
