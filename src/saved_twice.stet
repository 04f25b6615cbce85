// Guards a visit that has one part under two ids. Earlier releases took a part that was added back
// for a new one, so an adjustment may have saved it again. What they settled stays paid, but
// nothing more is paid twice.
import calls
import ../share/machine { Machine }
import ../share/parts { Part, PartId, Steps, steps_for }
import ../share/standing { Standing }
import ./same_part { latest_ids, own_ids_by_latest }

// Returns the parts whose prices are paid, and the steps whose minutes are.
fn paid_for(steps: Steps, approved: [PartId]) -> (List<Part>, List<Part>) {
  ids = Set.of(approved)
  (steps.filter(step => ids.has(step.id)), steps_for(steps, approved))
}

// The visit's steps, with those that have been paid for also at the front. The first copy of a part
// in this list is the one that stands for it.
pub fn paid_first(visit: Standing) -> List<Part> {
  (parts, steps) = paid_for(visit.steps, visit.approved())
  parts + steps + visit.steps
}

// The visit's second copies of its parts, apart from any that stand approved.
pub fn unpaid_repeats(visit: Standing, machine: Machine) -> List<PartId> {
  kept = Set.of(own_ids_by_latest(visit, machine).values() + visit.approved())
  visit.steps.map(step => step.id).filter(id => not kept.has(id))
}

// Fails if paying the visit for `approved` would pay something a second time.
pub fn check_paid_once(
  visit: Standing,
  machine: Machine,
  all_steps: Steps,
  approved: [PartId],
  advice: Str,
) {
  (parts_before, steps_before) = paid_for(all_steps, visit.approved())
  (parts, steps) = paid_for(all_steps, approved)
  for (before, after) in [(parts_before, parts), (steps_before, steps)] {
    part = new_repeat(machine, before, after) else continue
    fail calls.invalid(
      "{part.label()} was removed and added back, so this would pay for it twice. {advice}"
    )
  }
}

// Finds a part in `after` that's there under two ids, and wasn't already paid for in `before`.
fn new_repeat(machine: Machine, before: [Part], after: [Part]) -> Part? {
  (latest, was_paid) = (latest_ids(machine, after), Set.of(before.map(part => part.id)))
  var copies = Map<PartId, Int>()
  for id in latest { copies.get_or_insert(id, 0) += 1 }
  for at, part in after {
    if copies.get(latest[at]) != 1 and not was_paid.has(part.id) { return part }
  }

  none
}
