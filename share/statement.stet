// A claim's payment, itemized. Until a part has a ruling, it's counted as if it'll be approved.
import fields
import ./parts { minutes_needed, PartId, Parts, steps_for }
import ./payment { HourlyRate, Payment, payment_for }
import ./ruling { Ruling, Rulings }
import ./values { Euros }

// `mark` counts the lines from 1, and is how a step refers to them.
pub data PartLine {
  key id: PartId,
  mark: Int,
  name: Text,
  number: Text,
  price: Euros,
  ruling: Ruling?,
}

pub data StepLine { key id: PartId, name: Text, minutes: Int, needed_by: List<Int>, is_paid: Bool }

pub PartLine is fields.Fields
pub StepLine is fields.Fields

pub data Statement {
  parts: List<PartLine>,
  steps: List<StepLine>,
  hourly_rate: Euros,
  payment: Payment,
  minutes_apart: Int,  // what the paid repairs would take if each had a visit of its own
}

pub fn PartLine.is_refused(self) -> Bool { @ruling is some(:refused(_)) }

pub fn payable(replaced: [PartId], rulings: Rulings) -> List<PartId> {
  claim every id in result { replaced.has(id) }
  claim every id in replaced {
    result.has(id) == (rulings.get(id) is none | some(:approved))
  }

  replaced.filter(id => rulings.get(id) is not some(:refused(_)))
}

pub fn Statement.new(
  listed: Parts,
  replaced: [PartId],
  rulings: Rulings,
  hourly_rate: HourlyRate,
) -> Statement {
  claim result.payment.minutes == minutes_needed(listed, payable(replaced, rulings))
  claim result.payment.for_parts
    == listed
      .filter(part => payable(replaced, rulings).has(part.id))
      .sum(part => part.details.price)
  claim -30 < result.payment.for_labor.units * 60 - hourly_rate.units * result.payment.minutes <= 30
  claim result.payment.total == result.payment.for_parts + result.payment.for_labor

  paid = payment_for(listed, payable(replaced, rulings), hourly_rate)
  lines = part_lines(listed, replaced, rulings)
  teardowns = lines.map(line => steps_for(listed, [line.id]))
  steps = steps_for(listed, replaced).map(step => StepLine {
    id: step.id,
    name: step.details.name,
    minutes: step.details.minutes,
    needed_by: lines.map(line => line.mark).filter(mark => teardowns[mark - 1].has(step)),
    is_paid: paid.steps.has(step),
  })

  minutes_apart = lines
    .filter(line => not line.is_refused())
    .sum(line => teardowns[line.mark - 1].sum(step => step.details.minutes))
  Statement { parts: lines, steps, hourly_rate, payment: paid, minutes_apart }
}

fn part_lines(listed: Parts, replaced: [PartId], rulings: Rulings) -> List<PartLine> {
  var lines = List<PartLine>()
  for part in listed.filter(it => replaced.has(it.id)) {
    lines.push(PartLine {
      id: part.id,
      mark: lines.size + 1,
      name: part.details.name,
      number: part.details.number,
      price: part.details.price,
      ruling: rulings.get(part.id),
    })
  }

  lines
}
