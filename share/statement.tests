import ./parts { cover, element, generated_list, is_reached, probe, small_list, wand }
import ./standing { settled_with }

fn refusing(refused: [PartId]) -> Statement {
  rulings = Map.of(refused, id => (id, Ruling.refused("Limescale")))
  Statement(small_list(), [probe, cover, element], rulings, 50.00)
}

fn paid_steps(statement: Statement) -> List<Text> {
  statement.steps.filter(it => it.is_paid).map(it => it.label)
}

test "each step says which repairs need it" {
  statement = refusing([])
  expect statement.parts.map(it => "{it.mark} {it.name}") == ["1 Cover", "2 Element", "3 Probe"]
  expect statement.steps.map(it => it.needed_by) == [[1, 2, 3], [1, 2, 3], [2], [3]]
  expect (statement.payment.minutes, statement.minutes_apart) == (53, 16 + 46 + 23)
}

test "a refused part's own step is still paid while an approved repair needs it" {
  statement = refusing([cover, element])
  expect paid_steps(statement) == ["Panel (P-1)", "Cover (P-2)", "Probe (P-4)"]
  expect (statement.payment.for_parts, statement.minutes_apart) == (18.25, 23)
}

expect paid_steps(refusing([cover, element, probe])).is_empty()

test "the lines match a slow model, and add up to the totals" (
  shape: List<(u8, u8)>,
  ticks: u16,
  refusals: u16,
) {
  listed = generated_list(shape)
  replaced = listed.map(it => it.id).filter(id => (ticks >> id) & 1 == 1)
  approved = replaced.filter(id => (refusals >> id) & 1 == 0)
  rulings = Map.of(
    replaced,
    id => (id, if approved.has(id) { Ruling.approved } else { Ruling.refused("No") }),
  )
  statement = Statement(listed, replaced, rulings, 50.00)
  for step in statement.steps {
    expect step.is_paid == approved.any(id => is_reached(listed, id, step.id))
  }

  expect statement.steps.filter(it => it.is_paid).sum(it => it.minutes) == statement.payment.minutes
  expect statement.parts.filter(it => not it.is_refused()).sum(it => it.price)
    == statement.payment.for_parts
}

test "an adjustment says what becomes of each part that it names, and of each step that those need" {
  rulings = Map.of([wand], id => (id, Ruling.refused("Dropped")))
  earlier = settled_with([element], [probe])
  statement = Statement.of_adjustment(earlier, small_list(), [wand, probe, element], rulings, 50.00)
  expect statement.parts.map(it => (it.id, it.earlier, it.change())) == [
    (element, some(Ruling.approved), Change.taken_back),
    (probe, some(Ruling.refused("Limescale")), Change.gained),
    (wand, none, Change.unpaid),
  ]
  expect statement.steps.map(it => "{it.label} {it.change().label}") == [
    "Panel (P-1) Already paid",
    "Cover (P-2) Already paid",
    "Element (P-3) Taken back",
    "Probe (P-4) Gained",
    "Wand (P-6) Not paid",
  ]
}

test "an adjustment's lines match a slow model, and add up to its totals" (
  shape: List<(u8, u8)>,
  approvals: u16,
  ticks: u16,
  reversals: u16,
) {
  listed = generated_list(shape)
  ids = listed.map(it => it.id)
  (was, named) =
    (ids.filter(id => (approvals >> id) & 1 == 1), ids.filter(id => (ticks >> id) & 1 == 1))
  now = ids.filter(id => was.has(id) != (named.has(id) and (reversals >> id) & 1 == 1))
  earlier = Standing {
    steps: listed,
    rulings: Map.of(was, id => (id, Ruling.approved)),
    paid: payment_for(listed, was, 50.00).amounts(),
  }

  rulings =
    Map.of(named, id => (id, if now.has(id) { Ruling.approved } else { Ruling.refused("No") }))
  statement = Statement.of_adjustment(earlier, listed, named, rulings, 50.00)
  for step in statement.steps {
    expect step.was_paid == was.any(id => is_reached(listed, id, step.id))
    expect step.is_paid == now.any(id => is_reached(listed, id, step.id))
  }

  expect statement.steps.sum(it => it.minutes * it.change().sign) == statement.payment.minutes
  expect statement.parts.sum(it => it.price * it.change().sign) == statement.payment.for_parts
}
