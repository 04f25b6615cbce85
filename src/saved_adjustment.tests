// These break each rule about adjustments on purpose, as rules.tests does the other rules.
import server/private_rows { Private }
import ../share/parts { cover, element, part, PartId, probe, small_list, wand }
import ../share/ruling { Ruling, Status }
import ./roles { Role }
import ./rules { assessors_rule, dealers_rule, refusal_from }
import ./saved_claim { Act, Event, sample_claim, sample_event }
import ./state { sample_state, State }

const order_rule = "an adjustment carries on from how its visit stands"

// Ann sent the claim "1", and its element and probe are approved. It has every step but the wand.
fn settled_claim() -> Claim {
  var settled = sample_claim(:settled)
  settled.terms.steps = small_list()[..5]
  settled
}

// Ann adds the wand, or Ida questions the element.
fn opened_after(previous: Claim, opener: Opener) -> Claim {
  past = past_after(previous) else panic("it's closed")
  number = (previous.adjustment?.number else 0) + 1
  var next = Claim {
    visit: Visit { ..previous.visit, replaced: [if opener is :dealer { wand } else { element }] },
    terms: previous.terms,
    history: [sample_event(person_on(opener), :sent)],
    adjustment: Adjustment { claim_id: "1", number, opener, reason: "Look again", past },
  }

  next.terms.steps = past.standing.steps_after(small_list(), next.visit.replaced)
  next
}

table person_on(side: Opener) -> Str {
  :dealer   => "ann"
  :assessor => "ida"
}

table role_on(side: Opener) -> Role {
  :dealer   => :dealer
  :assessor => :assessor
}

// Does this to the adjustment and records it truthfully, whether or not that person may.
fn after_act(saved: Claim, user_id: Str, act: Act) -> Claim {
  recorded = Claim { ..saved, history: saved.history + [sample_event(user_id, act)] }
  match act {
    :withdrew => Claim { ..recorded, status: :withdrawn }
    :ruled(id, given) => Claim {
      ..recorded,
      status: :in_review,
      rulings: Map.of([id], it => (it, given)),
    }
    :settled => Claim { ..recorded, status: :settled, settled_for: saved.payment() }
    else => recorded
  }
}

fn id_of(saved: Claim) -> Text { adjustment_id("1", saved.adjustment?.number else 0) }

fn state_of(rows: [Claim]) -> State {
  var db = sample_state(rows[0])
  for row in rows { db.claims.put(id_of(row), Private("ROS", row)) }
  db
}

fn refusal(rows: [Claim], user_id: Str, role: Role, changed: Claim) -> Text? {
  refusal_from(
    state_of(rows),
    user_id,
    role,
    db => db.claims.put(id_of(changed), Private("ROS", changed)),
  )
}

fn refusal_to_open(rows: [Claim], next: Claim) -> Text? {
  refusal(rows, person_on(next.opener()), role_on(next.opener()), next)
}

test "each side opens and withdraws only its own adjustments" {
  (opener, side) = (each(Opener.all), each(Opener.all))
  (person, role) = (person_on(side), role_on(side))
  broken: Text? = if side == opener {
    none
  } else if side is :dealer {
    dealers_rule
  } else {
    assessors_rule
  }

  next = opened_after(settled_claim(), opener)
  by_them = Claim { ..next, history: [sample_event(person, :sent)] }
  expect refusal([settled_claim()], person, role, by_them) == broken
  expect refusal([settled_claim(), next], person, role, after_act(next, person, :withdrew))
    == broken
  expect refusal([settled_claim()], "bo", :dealer, next) == dealers_rule
}

test "an adjustment with a ruling isn't withdrawn, and a closed one never changes" {
  side = each(Opener.all)
  (person, rule) = (person_on(side), if side is :dealer { dealers_rule } else { assessors_rule })
  waiting = opened_after(settled_claim(), side)
  ruled = after_act(waiting, "ida", :ruled(waiting.visit.replaced[0], :approved))
  saved = each(ruled, after_act(ruled, "ida", :settled), after_act(waiting, person, :withdrew))
  withdrawn = after_act(Claim { ..waiting, history: saved.history }, person, :withdrew)
  expect refusal([settled_claim(), saved], person, role_on(side), withdrawn) == rule
}

test "an adjustment follows a settled claim, or the last one once that's closed" {
  first = opened_after(settled_claim(), :dealer)
  status = each(Status.waiting, Status.in_review, Status.withdrawn)
  expect refusal_to_open([sample_claim(status)], first) == order_rule

  withdrawn = after_act(first, "ann", :withdrew)
  second = opened_after(withdrawn, :assessor)
  expect refusal_to_open([settled_claim(), withdrawn], second) is none
  expect refusal_to_open([settled_claim(), first], second) == order_rule
  expect refusal_to_open([settled_claim()], second) == order_rule
  expect refusal_from(
    state_of([settled_claim()]),
    "ida",
    :assessor,
    db => db.claims.put(
      each("1-A2", "2"),
      Private("ROS", opened_after(settled_claim(), :assessor)),
    ),
  ) == order_rule
}

test "an adjustment stays with its claim's dealer" {
  next = Private("BER", opened_after(settled_claim(), :assessor))
  expect refusal_from(
    state_of([settled_claim()]),
    "ida",
    :assessor,
    db => db.claims.put("1-A1", next),
  ) == order_rule
}

test "an adjustment can't make up its past, its visit, its terms or the parts that it may name" {
  var forged = opened_after(settled_claim(), :dealer)
  if edit forged.adjustment is some(it) {
    match each(0..12) {
      0 => it.past.standing.paid.total = 0
      1 => it.past.standing.rulings.clear()
      2 => it.past.dealers_people.clear()
      3 => it.past.dealers_adjustments = -1
      4 => it.past.last_settled_on = time.date(Moment.epoch() + 24h)
      5 => forged.visit.serial = "A-200"
      6 => forged.terms.hourly_rate = 51.00
      7 => forged.terms.model.warranty_months = 60
      8 => forged.terms.steps = small_list()[..5] + [part(wand, "Wand", 999.00, 9, [])]
      9 => forged.terms.steps = small_list()[5..]
      10 => forged.visit.replaced = [wand, probe]
      else => forged.visit.replaced = [wand, 99]
    }
  }

  expect refusal_to_open([settled_claim()], forged) == order_rule
}

test "an assessor can't add a part, even one that's a step of the visit" {
  var next = opened_after(settled_claim(), :assessor)
  next.visit.replaced = [element, cover]
  expect refusal_to_open([settled_claim()], next) == order_rule
}

test "an adjustment is never edited" {
  saved = opened_after(settled_claim(), :dealer)
  var edited = after_act(saved, "ann", :corrected)
  match each(0..3) {
    0 => edited.visit.replaced = [cover]
    1 => edited.terms.hourly_rate = 51.00
    else => if edit edited.adjustment is some(it) { it.reason = "Another" }
  }

  expect refusal([settled_claim(), saved], "ann", :dealer, edited)
    == "an adjustment is never edited"
}

test "nobody who has acted for the dealer rules on an adjustment" {
  first = Claim { ..opened_after(settled_claim(), :dealer), history: [sample_event("al", :sent)] }
  withdrawn = after_act(first, "cy", :withdrew)
  second = opened_after(withdrawn, :assessor)
  person = each("ann", "al", "cy", "ida")
  ruled = after_act(second, person, :ruled(element, Ruling.approved))
  expect refusal([settled_claim(), withdrawn, second], person, :assessor, ruled)
    == if person == "ida" { none } else { some(Text(assessors_rule)) }
}

test "nobody who has acted for the dealer opens or withdraws an assessor's adjustment" {
  first = Claim { ..opened_after(settled_claim(), :dealer), history: [sample_event("al", :sent)] }
  rows: List<Claim> = [settled_claim(), after_act(first, "cy", :withdrew)]
  (second, person) = (opened_after(rows[1], :assessor), each("ann", "al", "cy", "ida", "jo"))
  broken: Text? = if person is "ida" | "jo" {
    none
  } else {
    "nobody who has acted for the dealer opens or changes an assessor's adjustment"
  }

  by_them = Claim { ..second, history: [sample_event(person, :sent)] }
  expect refusal(rows, person, :assessor, by_them) == broken
  expect refusal(rows + [second], person, :assessor, after_act(second, person, :withdrew)) == broken
}

test "only a dealer's adjustments have a limit and a deadline" {
  (count, days, side) = (each(2, 3), each(90, 91), each(Opener.all))
  var rows: List<Claim> = [settled_claim()]
  for edit event in rows[0].history { event.at -= 24h * days }
  for at in 0..count {
    rows.push(after_act(opened_after(rows[at], :dealer), "ann", :withdrew))
  }

  expect refusal_to_open(rows, opened_after(rows[count], side))
    == if side is :assessor or (count, days) == (2, 90) {
      none
    } else {
      some(Text("a dealer adjusts a claim only so often, and in time"))
    }
}
