// What a visit earns. The dealer's estimate and the final statement both come from here.
import ./parts { is_needed_for, minutes_needed, Part, PartId, Steps, steps_for, times_needed }
import ./values { Euros }

pub type HourlyRate = Euros where 0 < it <= 1_000, "Enter a rate from 0.01 to 1,000."

pub data Payment {
  steps: List<Part>,  // those that are paid
  minutes: Int,
  for_parts: Euros,
  for_labor: Euros,
  total: Euros,
}

// A payment's figures, which are what's saved when a claim is settled.
pub data Amounts { minutes: Int, for_parts: Euros, for_labor: Euros, total: Euros }

pub fn Amounts.plus(self, other: Amounts) -> Amounts {
  Amounts {
    minutes: @minutes + other.minutes,
    for_parts: @for_parts + other.for_parts,
    for_labor: @for_labor + other.for_labor,
    total: @total + other.total,
  }
}

pub fn Amounts.minus(self, other: Amounts) -> Amounts {
  Amounts {
    minutes: @minutes - other.minutes,
    for_parts: @for_parts - other.for_parts,
    for_labor: @for_labor - other.for_labor,
    total: @total - other.total,
  }
}

pub fn Payment.amounts(self) -> Amounts {
  Amounts { minutes: @minutes, for_parts: @for_parts, for_labor: @for_labor, total: @total }
}

pub fn payment_for(parts: Steps, approved: [PartId], rate: HourlyRate) -> Payment {
  claim every at in 0..parts.size {
    result.steps.count(step => step.id == parts[at].id) == times_needed(parts, approved, at)
  }

  claim result.steps == parts.filter(part => is_needed_for(parts, approved, part.id))
  claim result.minutes == result.steps.sum(step => step.details.minutes)
  claim result.minutes == minutes_needed(parts, approved)
  claim result.for_parts
    == parts.filter(part => approved.has(part.id)).sum(part => part.details.price)
  claim -30 < result.for_labor.units * 60 - rate.units * result.minutes <= 30
  claim result.total == result.for_parts + result.for_labor

  // What would hurt, said without `needs`, in case that's wrong. The maker never pays for a step
  // that leads to no approved part, and the dealer is never left unpaid for one that was in the
  // way.
  claim every step in result.steps {
    approved.has(step.id) or result.steps.any(other => other.is_behind(step.id))
  }

  claim every part in parts {
    if approved.has(part.id) or result.steps.any(step => step.is_behind(part.id)) {
      result.steps.has(part)
    }
  }

  claim result.for_parts >= 0 and result.for_labor >= 0

  steps = steps_for(parts, approved)
  minutes = steps.sum(step => step.details.minutes)
  for_parts = parts.filter(part => approved.has(part.id)).sum(part => part.details.price)

  // Labor is rounded once, on the total, so that many short steps don't gain or lose cents.
  for_labor = rate.mul_div(minutes, 60, :half_up) else panic("rates and minutes are bounded")
  Payment { steps, minutes, for_parts, for_labor, total: for_parts + for_labor }
}

// A dealer never loses time because another of their parts was approved.
pub proof fn approving_more_never_allows_less(parts: Steps, fewer: [PartId], more: [PartId]) {
  require every id in fewer { more.has(id) }
  claim minutes_needed(parts, fewer) <= minutes_needed(parts, more)
}

// The maker never allows more for one visit than for the same repairs on two.
pub proof fn one_visit_never_allows_more(parts: Steps, first: [PartId], second: [PartId]) {
  claim minutes_needed(parts, first + second)
    <= minutes_needed(parts, first) + minutes_needed(parts, second)
}
