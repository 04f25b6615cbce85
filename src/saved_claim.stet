// A claim as it's saved, and what it pays.
import time { Date, YearMonth }
import server/saved_state { Tx }
import server/store
import ../share/machine { Model }
import ../share/parts { minutes_needed, PartId, Steps }
import ../share/payment { Amounts, HourlyRate, payment_for }
import ../share/ruling { Ruling, Rulings, Status }
import ../share/standing { Opener }
import ../share/statement { payable, Statement }
import ../share/visit { Visit }
import ./first_release { ClaimV1 }
import ./saved_adjustment { Adjustment }

// Claims are kept for ever, so these limit what one dealer can add. What an earlier release saved
// may be over them.
pub const max_claims_a_day = 200
pub const max_corrections = 20

// A copy of what the maker's lists said when the claim was sent, so that editing them can't alter
// it.
pub data Terms { model: Model, steps: Steps, hourly_rate: HourlyRate }

pub type Act = sent | corrected | withdrew | ruled(part: PartId, ruling: Ruling) | settled

pub data Event { at: Moment, user_id: Text, act: Act }

pub fn Event.new(tx: Tx, act: Act) -> Event { Event { at: tx.now, user_id: tx.user_id, act } }

pub data Claim {
  visit: Visit,
  terms: Terms,
  status: Status = :waiting,
  rulings: Rulings = Map(),
  history: List<Event>,
  settled_for: Amounts? = none,  // Saved, so that no later change to the sums can alter it.
  adjustment: Adjustment? = none,
}
  where not history.is_empty()
    and rulings_fit(status, visit.replaced, rulings)
    and (settled_for is not none) == (status is :settled)

pub Claim is store.Row {
  version = 2

  fn upgrade(take old: ClaimV1) -> Claim {
    Claim {
      visit: old.visit,
      terms: old.terms,
      status: old.status,
      rulings: old.rulings,
      history: old.history,
      settled_for: old.settled_for(),
    }
  }
}

pub fn rulings_fit(status: Status, replaced: [PartId], rulings: Rulings) -> Bool {
  match status {
    :waiting | :withdrawn => rulings.size == 0
    :in_review => true
    :settled => replaced.all(id => rulings.has(id))
  }
}

pub fn Claim.noun(self) -> Str {
  if @adjustment is none { "claim" } else { "adjustment" }
}

pub spec fn Claim.is_standing_claim(self) -> Bool {
  @adjustment is none and @status is not :withdrawn
}

pub fn Claim.opener(self) -> Opener { @adjustment?.opener else :dealer }

// What's owed for a settled claim, or for an open one if no more of it is refused. An adjustment's
// may be negative.
pub fn Claim.payment(self) -> Amounts {
  claim if @status is :settled { @settled_for == result }
  claim if @status.is_open and @adjustment is none and @unruled_parts().is_empty() {
    @pays_for_approved_parts(result)
  }

  claim if @status.is_open and @adjustment?.past.standing is some(earlier) {
    result == earlier.difference(@terms.steps, @visit.replaced, @rulings, @terms.hourly_rate)
  }

  claim if @status is :withdrawn { result.minutes == 0 and result.total == 0 }

  if @settled_for is some(saved) { return saved }
  if @status.is_open and @adjustment?.past.standing is some(earlier) {
    return earlier.difference(@terms.steps, @visit.replaced, @rulings, @terms.hourly_rate)
  }

  paid: List<PartId> = if @status is :withdrawn { [] } else { payable(@visit.replaced, @rulings) }
  prove if @status.is_open and @unruled_parts().is_empty() {
    paid == @visit.replaced.filter(id => @rulings.get(id) is some(:approved))
  }

  payment_for(@terms.steps, paid, @terms.hourly_rate).amounts()
}

// The parts that the whole visit is paid for, if this is settled as it stands.
pub spec fn Claim.payable(self) -> [PartId] {
  earlier = @adjustment?.past.standing else return payable(@visit.replaced, @rulings)
  earlier.payable(@visit.replaced, @rulings)
}

// The approved parts are paid at their prices, with the time that they need at the claim's rate.
pub spec fn Claim.pays_for_approved_parts(self, paid: Amounts) -> Bool {
  approved = @visit.replaced.filter(id => @rulings.get(id) is some(:approved))
  prices = @terms.steps.filter(part => approved.has(part.id)).sum(part => part.details.price)
  paid.for_parts == prices
    and paid.minutes == minutes_needed(@terms.steps, approved)
    and -30 < paid.for_labor.units * 60 - @terms.hourly_rate.units * paid.minutes <= 30
    and paid.total == paid.for_parts + paid.for_labor
}

// A withdrawn claim's statement still shows what was asked for.
pub fn Claim.statement(self) -> Statement {
  claim @status is :withdrawn or result.payment == @payment()

  var itemized = if @adjustment?.past.standing is some(earlier) {
    Statement.of_adjustment(earlier, @terms.steps, @visit.replaced, @rulings, @terms.hourly_rate)
  } else {
    Statement(@terms.steps, @visit.replaced, @rulings, @terms.hourly_rate)
  }

  if @settled_for is some(saved) { itemized.payment = saved }
  itemized
}

// The month in which a claim is to be paid, said without the code that finds it.
pub spec fn Claim.is_payable_in(self, month: YearMonth) -> Bool {
  @status is :settled and any event in @history {
    event.act is :settled
      and time.date(event.at).year == month.year
      and time.date(event.at).month == month.month
  }
}

// No settled claim goes unpaid or is paid in two months, and no other claim is paid at all.
pub proof fn is_payable_once(saved: Claim, first: YearMonth, second: YearMonth) {
  require saved.has_status_of_history()
  claim (saved.status is :settled) == any month: YearMonth { saved.is_payable_in(month) }
  claim if saved.is_payable_in(first) and saved.is_payable_in(second) { first == second }

  prove if saved.settled_on() is some(day) { saved.is_payable_in(day.year_month()) }
}

pub fn Claim.settled_on(self) -> Date? {
  claim if @has_status_of_history() { (result is not none) == (@status is :settled) }
  claim every month: YearMonth {
    if @has_status_of_history() {
      @is_payable_in(month) == (result is some(day) and day.year_month() == month)
    }
  }

  @history.first_where(event => event.act is :settled).map(event => time.date(event.at))
}

pub fn Claim.sent_on(self) -> Date { time.date(@history[0].at) }

pub fn Claim.corrections(self) -> Int { @history.count(event => event.act is :corrected) }

pub fn Claim.unruled_parts(self) -> List<PartId> {
  @visit.replaced.filter(id => not @rulings.has(id))
}

// Everyone who has acted for the dealer on this, or on the claim and adjustments that it follows.
// None of them may rule on it, or open or withdraw an assessor's adjustment of that claim.
pub fn Claim.dealers_people(self) -> Set<Text> {
  claim every user_id: Text {
    result.has(user_id)
      == (has_acted_for_dealer(self, user_id)
        or (@adjustment is some(it) and it.past.dealers_people.has(user_id)))
  }

  var people = @adjustment?.past.dealers_people else Set<Text>()
  if @opener() is :dealer {
    acts = @history.filter(event => event.act is :sent | :corrected | :withdrew)
    people.extend(acts.map(event => copy event.user_id))
  }

  people
}

// What acting for the dealer means, on this row alone, said without the code that finds it.
pub spec fn has_acted_for_dealer(saved: Claim, user_id: Text) -> Bool {
  saved.adjustment?.opener != some(:assessor) and any event in saved.history {
    event.user_id == user_id and event.act is :sent | :corrected | :withdrew
  }
}

// The history dates the payment, so it has a settling if the claim is settled, and never another.
pub fn Claim.has_status_of_history(self) -> Bool {
  @history.count(event => event.act is :settled) == Int(@status is :settled)
    and @history.count(event => event.act is :withdrew) == Int(@status is :withdrawn)
}

pub fn Claim.has_only_own_rulings(self) -> Bool { @rulings.all((id, _) => @visit.replaced.has(id)) }
