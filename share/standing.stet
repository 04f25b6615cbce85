// How a visit stands after its claim and its settled adjustments, and what another would change.
import ./parts { minutes_needed, Part, PartId, Parts, Steps, steps_for }
import ./payment { Amounts, approving_more_never_allows_less, HourlyRate, payment_for }
import ./ruling { Ruling, Rulings }

pub data Standing {
  steps: Steps,      // as they were when each first came to be on the visit
  rulings: Rulings,  // each part's latest
  paid: Amounts,     // in all
}

// What's been paid is what one claim would pay for the parts that stand approved.
pub spec fn Standing.is_paid_as_one_claim(self, rate: HourlyRate) -> Bool {
  approved = @rulings.keys().filter(id => @rulings.get(id) is some(:approved))
  @paid.for_parts == @steps.filter(part => approved.has(part.id)).sum(part => part.details.price)
    and @paid.minutes == minutes_needed(@steps, approved)
    and -30 < @paid.for_labor.units * 60 - rate.units * @paid.minutes <= 30
    and @paid.total == @paid.for_parts + @paid.for_labor
}

// Which side opens an adjustment.
pub type Opener = dealer | assessor

// A part with no earlier ruling is one that the dealer forgot.
pub table may_name(opener: Opener, earlier: Ruling?) -> Bool {
  :dealer   | some(:approved) => false
  :assessor | none            => false
  _         | _               => true
}

// Until a named part has its new ruling, it counts as reversed, or as approved if it was forgotten.
pub fn counts_as_approved(earlier: Ruling?, given: Ruling?) -> Bool {
  if given is none { earlier is not some(:approved) } else { given is some(:approved) }
}

// The parts that stand approved, which are those that the visit has been paid for.
pub fn Standing.approved(self) -> List<PartId> {
  claim every id: PartId { result.has(id) == (@rulings.get(id) is some(:approved)) }

  @rulings.keys().filter(id => @rulings.get(id) is some(:approved))
}

// The parts that the visit is paid for, after an adjustment that names some and has these rulings.
pub fn Standing.payable(self, named: [PartId], given: Rulings) -> List<PartId> {
  claim every id: PartId {
    result.has(id)
      == if not named.has(id) {
        @rulings.get(id) is some(:approved)
      } else if given.has(id) {
        given.get(id) is some(:approved)
      } else {
        @rulings.get(id) is none | some(:refused(_))
      }
  }

  @approved().filter(id => not named.has(id))
    + named.filter(id => counts_as_approved(@rulings.get(id), given.get(id)))
}

// What that adjustment pays: the whole visit afresh, less what has been paid for it.
pub fn Standing.difference(
  self,
  steps: Steps,
  named: [PartId],
  given: Rulings,
  rate: HourlyRate,
) -> Amounts {
  // What would hurt: the maker never takes back more than it has paid.
  claim result.for_parts >= -@paid.for_parts and result.for_labor >= -@paid.for_labor

  payment_for(steps, @payable(named, given), rate).amounts().minus(@paid)
}

// How the visit stands once that adjustment is settled for `amounts`.
pub fn Standing.after(self, steps: Steps, given: Rulings, amounts: Amounts) -> Standing {
  claim identical(result.steps, steps) and result.paid == @paid.plus(amounts)
  claim every id: PartId {
    result.rulings.get(id) == if given.has(id) { given.get(id) } else { @rulings.get(id) }
  }

  var rulings = copy @rulings
  for id, ruling in given {
    invariant every other: PartId {
      rulings.get(other)
        == if given.has(other) and not _rest.has(other) {
          given.get(other)
        } else {
          @rulings.get(other)
        }
    }

    rulings[id] = ruling
  }

  Standing { steps, rulings, paid: @paid.plus(amounts) }
}

// It's enough to have paid for any list of just the parts that stand approved.
pub proof fn is_paid_for_approved(whole: Standing, paid_for: [PartId], rate: HourlyRate) {
  require every id: PartId {
    paid_for.has(id) == (whole.rulings.get(id) is some(:approved))
  }

  require whole.paid == payment_for(whole.steps, paid_for, rate).amounts()
  claim whole.is_paid_as_one_claim(rate)

  spec approved = whole.rulings.keys().filter(id => whole.rulings.get(id) is some(:approved))
  prove every id: PartId { approved.has(id) == paid_for.has(id) }
  approving_more_never_allows_less(whole.steps, approved, paid_for)
  approving_more_never_allows_less(whole.steps, paid_for, approved)
  prove whole.steps.filter(part => approved.has(part.id))
    == whole.steps.filter(part => paid_for.has(part.id))
}

// The visit's steps as they were saved, and then the rest of the maker's list. Whatever is in the
// way of a saved step is saved too, so there's no loop, however the list has changed.
pub fn Standing.steps_and(self, listed: Parts) -> Steps { @followed_by(listed) }

// The visit's steps, with a copy of any others that the named parts need.
pub fn Standing.steps_after(self, listed: Parts, named: [PartId]) -> Steps {
  claim every step in @steps { result.has(step) }
  claim every step in result { @steps.has(step) or listed.has(step) }

  @followed_by(steps_for(@steps_and(listed), named))
}

fn Standing.followed_by(self, others: [Part]) -> Steps {
  saved = Set.of(@steps.map(step => step.id))
  Steps.of(@steps + others.filter(part => not saved.has(part.id)))
    else panic("whatever is in the way of a step comes before it")
}
