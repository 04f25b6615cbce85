// How a visit stands after its claim and its settled adjustments, and what another would change.
import ./parts { Part, PartId, Parts, Steps, steps_for }
import ./payment { Amounts, HourlyRate, payment_for }
import ./ruling { Ruling, Rulings }

pub data Standing {
  steps: Steps,      // as they were when each first came to be on the visit
  rulings: Rulings,  // each part's latest
  paid: Amounts,     // in all
}

// Which side opens an adjustment.
pub type Opener = dealer | assessor

// A part with no earlier ruling is one that the dealer forgot.
pub table may_name(opener: Opener, earlier: Ruling?) -> Bool {
  :dealer   | some(:approved) => false
  :assessor | none            => false
  _         | _               => true
}

// Until a named part has its new ruling, it counts as reversed, or as approved if it was forgotten.
pub fn counts_as_approved(earlier: Ruling?, given: Ruling?) -> Bool {
  if given is none { earlier is not some(:approved) } else { given is some(:approved) }
}

// The parts that the visit is paid for, after an adjustment that names some and has these rulings.
pub fn Standing.payable(self, named: [PartId], given: Rulings) -> List<PartId> {
  claim every id: PartId {
    result.has(id)
      == if not named.has(id) {
        @rulings.get(id) is some(:approved)
      } else if given.has(id) {
        given.get(id) is some(:approved)
      } else {
        @rulings.get(id) is none | some(:refused(_))
      }
  }

  @rulings.keys().filter(id => @rulings.get(id) is some(:approved) and not named.has(id))
    + named.filter(id => counts_as_approved(@rulings.get(id), given.get(id)))
}

// What that adjustment pays: the whole visit afresh, less what has been paid for it.
pub fn Standing.difference(
  self,
  steps: Steps,
  named: [PartId],
  given: Rulings,
  rate: HourlyRate,
) -> Amounts {
  payment_for(steps, @payable(named, given), rate).amounts().minus(@paid)
}

// The visit's steps as they were saved, and then the rest of the maker's list. Whatever is in the
// way of a saved step is saved too, so there's no loop, however the list has changed.
pub fn Standing.steps_and(self, listed: Parts) -> Steps { @followed_by(listed) }

// The visit's steps, with a copy of any others that the named parts need.
pub fn Standing.steps_after(self, listed: Parts, named: [PartId]) -> Steps {
  @followed_by(steps_for(@steps_and(listed), named))
}

fn Standing.followed_by(self, others: [Part]) -> Steps {
  saved = Set.of(@steps.map(step => step.id))
  Steps.of(@steps + others.filter(part => not saved.has(part.id)))
    else panic("whatever is in the way of a step comes before it")
}
