// A machine's parts list, and which of its parts have to come off before which.
import ./values { Euros, Name }

pub const max_parts = 500

pub type PartId = Int

pub type PartNumber = Text
  where not it.is_blank() and it.char_count() <= 20, "Enter a part number of up to 20 characters."

pub type Price = Euros where 0 <= it <= 100_000, "Enter a price from 0 to 100,000."
pub type Minutes = Int where 0 <= it <= 1_440, "Enter from 0 to 1,440 minutes."

pub table Section | label: Str {
  body            | "Body"
  brew_group      | "Brew group"
  boiler          | "Boiler"
  hydraulics      | "Hydraulics"
  steam           | "Steam and water"
  electrics       | "Electrics"
}

pub data PartDetails {
  number: PartNumber,
  name: Name,
  section: Section = :body,
  price: Price,
  minutes: Minutes,           // to remove and refit this part alone, once it can be reached
  behind: List<PartId> = [],  // the parts that must come off first
}

pub data Part { key id: PartId, details: PartDetails }

// A list in the order that a technician would take the machine apart. A list that has a loop, or
// that names a missing part, has no such order, so it can't be saved.
pub type Steps = List<Part> where is_in_order(it)

// A machine's list. An adjusted visit keeps parts that have left it, and so may have more steps.
pub type Parts = Steps where it.size <= max_parts

// Two parts may have the same name, as a left and a right panel do, but never the same number.
pub fn Part.label(self) -> Text { "{@details.name} ({@details.number})" }

pub fn Part.is_behind(self, other: PartId) -> Bool { @details.behind.has(other) }

// Each step is on the list too, so this limits how long `behind` can be. It isn't a `where`, since
// an earlier release saved parts that break it.
pub fn PartDetails.names_each_step_once(self) -> Bool { Set.of(@behind).size == @behind.size }

pub fn PartDetails.without_repeats(self) -> PartDetails {
  var named = Set<PartId>()
  PartDetails { ..self, behind: @behind.filter(id => named.add(id)) }
}

pub fn find(parts: [Part], id: PartId) -> Part? { parts.first_where(part => part.id == id) }

// The part isn't a repeat, and comes after everything that's in its way.
spec fn is_in_place(parts: [Part], at: Int) -> Bool {
  require 0 <= at < parts.size

  is_new = every earlier in 0..at { parts[earlier].id != parts[at].id }
  is_new and every id in parts[at].details.behind {
    any earlier in 0..at { parts[earlier].id == id }
  }
}

pub fn is_in_order(parts: [Part]) -> Bool {
  claim result == every at in 0..parts.size { is_in_place(parts, at) }

  var removed = Set<PartId>()
  for done, part in parts {
    invariant every id: PartId {
      removed.has(id) == any earlier in 0..done { parts[earlier].id == id }
    }

    invariant every at in 0..done { is_in_place(parts, at) }

    if not part.can_follow(removed) { return false }
    removed.add(part.id)
  }

  true
}

fn Part.can_follow(self, removed: Set<PartId>) -> Bool {
  not removed.has(@id) and @details.behind.all(id => removed.has(id))
}

// Returns none if there's no order in which all of these parts can come off.
pub fn put_in_order(parts: [Part]) -> Parts? {
  var ordered = List<Part>(), removed = Set<PartId>()
  while ordered.size < parts.size {
    next = try parts.first_where(part => part.can_follow(removed))
    removed.add(next.id)
    ordered.push(next)
  }

  Parts.of(ordered)
}

// Replacing the part `repair` needs the step `at` if that's the part itself, or if it's in the way
// of another step that's needed.
pub spec fn needs(parts: [Part], repair: PartId, at: Int) -> Bool {
  decreases parts.size - at

  0 <= at < parts.size
    and (parts[at].id == repair or any later in at + 1..parts.size {
      parts[later].is_behind(parts[at].id) and needs(parts, repair, later)
    })
}

// Says for each of `parts` whether it has to come off for any of `repairs`. Every list of claims
// works this out for each of its rows, so it takes one pass, however many repairs there are.
fn teardown(parts: Steps, repairs: [PartId]) -> List<Bool> {
  claim result.size == parts.size
  claim every at in 0..parts.size {
    result[at] == any repair in repairs { needs(parts, repair, at) }
  }

  var is_needed = List.filled(parts.size, false), wanted = Set.of(repairs)
  for at, part in reverse parts {
    invariant is_needed.size == parts.size
    invariant every i in 0..parts.size {
      is_needed[i] == (i >= at and any repair in repairs { needs(parts, repair, i) })
    }

    invariant every id: PartId {
      wanted.has(id)
        == (repairs.has(id)
          or any later in at..parts.size { is_needed[later] and parts[later].is_behind(id) })
    }

    if wanted.has(part.id) {
      is_needed[at] = true
      wanted.extend(part.details.behind)
    }
  }

  is_needed
}

// The brief's rule: a step counts once if any of the repairs needs it, and otherwise not at all.
pub spec fn times_needed(parts: [Part], repairs: [PartId], at: Int) -> Int {
  if any repair in repairs { needs(parts, repair, at) } { 1 } else { 0 }
}

// The same rule, for a part that's known by its id and not by its place in the list.
pub spec fn is_needed_for(parts: [Part], repairs: [PartId], id: PartId) -> Bool {
  any at in 0..parts.size { parts[at].id == id and times_needed(parts, repairs, at) == 1 }
}

pub spec fn minutes_needed(parts: [Part], repairs: [PartId]) -> Int {
  minutes_before(parts, repairs, parts.size)
}

spec fn minutes_before(parts: [Part], repairs: [PartId], end: Int) -> Int {
  require 0 <= end <= parts.size

  range_list(0, end).sum(at => times_needed(parts, repairs, at) * parts[at].details.minutes)
}

// The parts that come off to do all of these repairs, each once, in order.
pub fn steps_for(parts: Steps, repairs: [PartId]) -> Steps {
  claim every at in 0..parts.size {
    result.count(step => step.id == parts[at].id) == times_needed(parts, repairs, at)
  }

  claim result.sum(step => step.details.minutes) == minutes_needed(parts, repairs)
  claim result == parts.filter(part => is_needed_for(parts, repairs, part.id))
  claim every step in result { parts.has(step) }
  claim every part in parts {
    if repairs.has(part.id) { result.has(part) }
  }

  needed = teardown(parts, repairs)
  var steps = List<Part>()
  for done, part in parts {
    invariant every at in 0..parts.size {
      steps.count(step => step.id == parts[at].id)
        == if at < done { times_needed(parts, repairs, at) } else { 0 }
    }

    invariant steps.sum(step => step.details.minutes) == minutes_before(parts, repairs, done)
    invariant steps == parts[..done].filter(step => is_needed_for(parts, repairs, step.id))

    is_needed = needed[done]
    prove is_needed == any repair in repairs { needs(parts, repair, done) }
    prove is_needed == is_needed_for(parts, repairs, part.id)
    if is_needed { steps.push(part) }
  }

  Steps.of(steps) else panic("whatever is in the way of a step is a step too")
}

// A step that one list needs for a repair is needed by any other that has that part, if the two
// agree on the parts that they share.
proof fn needs_carries_over(from: Steps, to: Steps, repair: PartId, at: Int) {
  require every a in from {
    every b in to { a.id != b.id or a == b }
  }

  require any part in to { part.id == repair }
  require needs(from, repair, at)
  claim any there in 0..to.size { to[there] == from[at] and needs(to, repair, there) }
  decreases from.size - at

  prove every later in at + 1..from.size {
    if from[later].is_behind(from[at].id) and needs(from, repair, later) {
      any there in 0..to.size { to[there] == from[at] and needs(to, repair, there) }
    }
  } by {
    needs_carries_over(from, to, repair, later)
  }
}

// Leaving out other parts changes nothing for these repairs.
pub proof fn a_copy_needs_the_same_steps(whole: Steps, kept: Steps, repairs: [PartId], id: PartId) {
  require every part in kept { whole.has(part) }
  require every repair in repairs {
    any part in kept { part.id == repair }
  }

  claim is_needed_for(kept, repairs, id) == is_needed_for(whole, repairs, id)

  // Ids don't repeat, so the two lists agree on each part that they share.
  prove every a in kept {
    every b in whole { a.id != b.id or a == b }
  }

  prove every repair in repairs {
    every at in 0..kept.size {
      if needs(kept, repair, at) { is_needed_for(whole, repairs, kept[at].id) }
    }
  } by {
    needs_carries_over(kept, whole, repair, at)
  }

  prove every repair in repairs {
    every at in 0..whole.size {
      if needs(whole, repair, at) { is_needed_for(kept, repairs, whole[at].id) }
    }
  } by {
    needs_carries_over(whole, kept, repair, at)
  }
}
