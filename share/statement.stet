// What a claim or an adjustment pays, itemized. Until a claim's part has a ruling, it's counted as
// if it'll be approved.
import fields
import ./parts { is_needed_for, minutes_needed, Part, PartId, Steps, steps_for, times_needed }
import ./payment { Amounts, HourlyRate, payment_for }
import ./ruling { Ruling, Rulings }
import ./standing { counts_as_approved, Standing }
import ./values { Euros }

// `mark` counts the lines from 1, and is how a step refers to them.
pub data PartLine {
  key id: PartId,
  mark: Int,
  name: Text,
  number: Text,
  label: Text,
  price: Euros,
  ruling: Ruling?,
  earlier: Ruling? = none,  // before this adjustment
}

pub data StepLine {
  key id: PartId,
  label: Text,
  minutes: Int,
  needed_by: List<Int> = [],  // only on a claim
  is_paid: Bool,
  was_paid: Bool = false,  // before this adjustment
}

pub PartLine is fields.Fields
pub StepLine is fields.Fields

pub data Statement {
  parts: List<PartLine>,
  steps: List<StepLine>,
  hourly_rate: Euros,
  payment: Amounts,
  // what a claim's paid repairs would take if each had a visit of its own
  minutes_apart: Int? = none,
}

pub fn PartLine.is_refused(self) -> Bool { @ruling is some(:refused(_)) }

// What an adjustment does to a part or a step. `sign` is how it counts toward the amounts.
pub table Change | label: Str     | sign: Int {
  gained         | "Gained"       | 1
  taken_back     | "Taken back"   | -1
  already_paid   | "Already paid" | 0
  unpaid         | "Not paid"     | 0
}

table change(was_paid: Bool, is_paid: Bool) -> Change {
  false | true  => :gained
  true  | false => :taken_back
  true  | true  => :already_paid
  false | false => :unpaid
}

pub fn PartLine.change(self) -> Change {
  change(@earlier is some(:approved), counts_as_approved(@earlier, @ruling))
}

pub fn StepLine.change(self) -> Change { change(@was_paid, @is_paid) }

pub fn payable(replaced: [PartId], rulings: Rulings) -> List<PartId> {
  claim every id in result { replaced.has(id) }
  claim every id in replaced {
    result.has(id) == (rulings.get(id) is none | some(:approved))
  }

  replaced.filter(id => rulings.get(id) is not some(:refused(_)))
}

pub fn Statement.new(
  listed: Steps,
  replaced: [PartId],
  rulings: Rulings,
  hourly_rate: HourlyRate,
) -> Statement {
  claim result.payment.minutes == minutes_needed(listed, payable(replaced, rulings))
  claim result.payment.for_parts
    == listed
      .filter(part => payable(replaced, rulings).has(part.id))
      .sum(part => part.details.price)
  claim -30 < result.payment.for_labor.units * 60 - hourly_rate.units * result.payment.minutes <= 30
  claim result.payment.total == result.payment.for_parts + result.payment.for_labor
  claim result.payment == payment_for(listed, payable(replaced, rulings), hourly_rate).amounts()
  claim result.hourly_rate == hourly_rate

  // Each replaced part has one line, with its own price and ruling.
  claim result.parts.map(line => (line.id, line.price, line.ruling))
    == listed
      .filter(part => replaced.has(part.id))
      .map(part => (part.id, part.details.price, rulings.get(part.id)))

  // Each step that they need has one line, with its own minutes. It's shown as paid if a part that
  // isn't refused needs it.
  claim result.steps.map(line => (line.id, line.minutes))
    == listed
      .filter(part => is_needed_for(listed, replaced, part.id))
      .map(part => (part.id, part.details.minutes))
  claim every at in 0..listed.size {
    result.steps.count(line => line.id == listed[at].id) == times_needed(listed, replaced, at)
  }

  claim every line in result.steps {
    line.is_paid == is_needed_for(listed, payable(replaced, rulings), line.id)
  }

  // Whoever adds up the lines that are shown as paid gets the totals.
  claim result.parts.filter(line => not line.is_refused()).sum(line => line.price)
    == result.payment.for_parts
  claim result.steps.filter(line => line.is_paid).sum(line => line.minutes)
    == result.payment.minutes

  paid = payment_for(listed, payable(replaced, rulings), hourly_rate)
  lines = part_lines(listed, replaced, rulings)
  teardowns = lines.map(line => steps_for(listed, [line.id]))
  steps = steps_for(listed, replaced).map(step => StepLine {
    id: step.id,
    label: step.label(),
    minutes: step.details.minutes,
    needed_by: lines.map(line => line.mark).filter(mark => teardowns[mark - 1].has(step)),
    is_paid: paid.steps.has(step),
  })

  spec shown = steps_for(listed, replaced)
  proof paid_steps_are_shown(listed, replaced, payable(replaced, rulings))
  prove every step in shown {
    paid.steps.has(step) == is_needed_for(listed, payable(replaced, rulings), step.id)
  }

  prove shown.filter(step => paid.steps.has(step))
    == shown.filter(step => is_needed_for(listed, payable(replaced, rulings), step.id))
  prove steps.filter(line => line.is_paid).sum(line => line.minutes)
    == shown.filter(step => paid.steps.has(step)).sum(step => step.details.minutes)

  minutes_apart = lines
    .filter(line => not line.is_refused())
    .sum(line => teardowns[line.mark - 1].sum(step => step.details.minutes))
  Statement { parts: lines, steps, hourly_rate, payment: paid.amounts(), minutes_apart }
}

pub fn Statement.of_adjustment(
  earlier: Standing,
  steps: Steps,
  named: [PartId],
  rulings: Rulings,
  hourly_rate: HourlyRate,
) -> Statement {
  claim result.payment == earlier.difference(steps, named, rulings, hourly_rate)

  // Each named part has one line, with its own price, and its old and new ruling.
  claim result.parts.map(line => (line.id, line.price, line.ruling))
    == steps
      .filter(part => named.has(part.id))
      .map(part => (part.id, part.details.price, rulings.get(part.id)))
  claim every line in result.parts { line.earlier == earlier.rulings.get(line.id) }

  // Each step that they need has one line, which says whether the whole visit needs it, before and
  // after.
  claim result.steps.map(line => (line.id, line.minutes))
    == steps
      .filter(part => is_needed_for(steps, named, part.id))
      .map(part => (part.id, part.details.minutes))
  claim every line in result.steps {
    line.was_paid == is_needed_for(steps, earlier.approved(), line.id)
      and line.is_paid == is_needed_for(steps, earlier.payable(named, rulings), line.id)
  }

  paid_before = steps_for(steps, earlier.approved())
  paid_after = steps_for(steps, earlier.payable(named, rulings))
  Statement {
    parts: part_lines(steps, named, rulings)
      .map(line => PartLine { ..line, earlier: earlier.rulings.get(line.id) }),
    steps: steps_for(steps, named).map(step => StepLine {
      id: step.id,
      label: step.label(),
      minutes: step.details.minutes,
      is_paid: paid_after.has(step),
      was_paid: paid_before.has(step),
    }),
    hourly_rate,
    payment: earlier.difference(steps, named, rulings, hourly_rate),
  }
}

proof fn paid_steps_are_shown(listed: [Part], replaced: [PartId], paid: [PartId]) {
  require every id in paid { replaced.has(id) }
  claim listed
      .filter(part => is_needed_for(listed, replaced, part.id))
      .filter(part => is_needed_for(listed, paid, part.id))
    == listed.filter(part => is_needed_for(listed, paid, part.id))

  prove every end in 0..=listed.size {
    listed[..end]
        .filter(part => is_needed_for(listed, replaced, part.id))
        .filter(part => is_needed_for(listed, paid, part.id))
      == listed[..end].filter(part => is_needed_for(listed, paid, part.id))
  }
}

fn part_lines(listed: Steps, replaced: [PartId], rulings: Rulings) -> List<PartLine> {
  claim result.map(line => (line.id, line.price, line.ruling))
    == listed
      .filter(part => replaced.has(part.id))
      .map(part => (part.id, part.details.price, rulings.get(part.id)))
  claim result.filter(line => not line.is_refused()).sum(line => line.price)
    == listed
      .filter(part => payable(replaced, rulings).has(part.id))
      .sum(part => part.details.price)

  var lines = List<PartLine>()
  for done, part in listed {
    invariant lines.map(line => (line.id, line.price, line.ruling))
      == listed[..done]
        .filter(it => replaced.has(it.id))
        .map(it => (it.id, it.details.price, rulings.get(it.id)))
    invariant lines.filter(line => not line.is_refused()).sum(line => line.price)
      == listed[..done]
        .filter(it => payable(replaced, rulings).has(it.id))
        .sum(it => it.details.price)

    if not replaced.has(part.id) { continue }
    lines.push(PartLine {
      id: part.id,
      mark: lines.size + 1,
      name: part.details.name,
      number: part.details.number,
      label: part.label(),
      price: part.details.price,
      ruling: rulings.get(part.id),
    })
  }

  lines
}
