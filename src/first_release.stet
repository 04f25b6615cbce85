// Claims as the first release saved them, with no amounts, and what it paid for them.
//
// Such a claim is converted each time that it's read from the disk or a backup. So the sums here
// must never change, and mustn't be merged with those in share/, which may.
import server/store
import ../share/parts { PartId }
import ../share/payment { Amounts }
import ../share/ruling { Rulings, Status }
import ../share/values { Euros }
import ../share/visit { Visit }
import ./saved_claim { Event, rulings_fit, Terms }

pub data ClaimV1 {
  visit: Visit,
  terms: Terms,
  status: Status = :waiting,
  rulings: Rulings = Map(),
  history: List<Event>,
}
  where not history.is_empty()
    and rulings_fit(status, visit.replaced, rulings)
    and terms.steps.size <= 500  // as a list was then, so the sums can't overflow

pub ClaimV1 is store.Row

pub fn ClaimV1.settled_for(self) -> Amounts? {
  claim (result is not none) == (@status is :settled)

  if @status is not :settled { return none }
  approved = Set.of(@visit.replaced.filter(id => @rulings.get(id) is some(:approved)))
  first_amounts(@terms, approved)
}

fn first_amounts(terms: Terms, approved: Set<PartId>) -> Amounts {
  var needed = copy approved, minutes = 0, part_cents = 0
  for step in reverse terms.steps {
    if approved.has(step.id) { part_cents += step.details.price.units }
    if needed.has(step.id) {
      minutes += step.details.minutes
      needed.extend(step.details.behind)
    }
  }

  labor_cents = (minutes * terms.hourly_rate.units + 30) / 60
  Amounts {
    minutes,
    for_parts: Euros.units(part_cents),
    for_labor: Euros.units(labor_cents),
    total: Euros.units(part_cents + labor_cents),
  }
}
