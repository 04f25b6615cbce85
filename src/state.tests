// These tests break each rule in `State.rules` on purpose. The mutations never do, so nothing else
// would notice if a rule were weakened or removed.
import ../share/parts { element, part, small_list }
import ../share/ruling { Status }
import ./saved_claim { sample_claim }

// Returns whether the rules let `user_id` make this edit.
fn is_allowed(user_id: Str, role: Int = 0, make_edit: fn(edit State)) -> Bool {
  before = State {}
  var after = copy before, tx = saved_state.fake_tx(user_id, Moment.epoch(), role)
  make_edit(edit after)
  saved_state.run_rules(before, after, edit tx)
  tx.broken_rule is none  // It's an Error, whose text() is the rule's message, or else its name.
}

test "only an assessor can set someone else's name" {
  expect is_allowed("ann", current => current.names.put("ann", "Ann"))
  expect not is_allowed("bo", current => current.names.put("ann", "Ann"))
  expect is_allowed("bo", Role.assessor.rank(), current => current.names.put("ann", "Ann"))
}

test "only an assessor changes the maker's lists" {
  role = each(Role.dealer, Role.assessor)
  rossi = Dealer { details: DealerDetails { name: "Rossi", town: "Turin", hourly_rate: 999.00 } }
  aurora = Machine { model: machine.Model { name: "Aurora" } }
  may = role is :assessor
  expect is_allowed("ann", role.rank(), current => current.dealers.put("ROS", rossi)) == may
  expect is_allowed("ann", role.rank(), current => current.employers.put("ann", "BER")) == may
  expect is_allowed("ann", role.rank(), current => current.machines.put("aurora", aurora)) == may
}

// ## Claims

// Ann works for ROS, and has sent the claim "1". Bo works for BER.
fn may_edit(user_id: Str, role: Role, status: Status, make_edit: fn(edit State)) -> Bool {
  var before = State {}
  for (person, code) in [("ann", "ROS"), ("bo", "BER")] {
    before.employers.put(person, code)
    before.dealers.put(code, Dealer {
      details: DealerDetails { name: code, town: "Turin", hourly_rate: 50.00 },
    })
  }

  before.machines.put("aurora", Machine {
    model: machine.Model { name: "Aurora" },
    parts: small_list(),
  })

  before.claims.put("1", Private("ROS", sample_claim(status)))
  var after = copy before, tx = saved_state.fake_tx(user_id, Moment.epoch(), role.rank())
  make_edit(edit after)
  saved_state.run_rules(before, after, edit tx)
  tx.broken_rule is none
}

fn may_save(user_id: Str, role: Role, from: Status, changed: Claim, id: Str = "1") -> Bool {
  var recorded = copy changed
  recorded.history.push(saved_claim.Event { at: Moment.epoch(), user_id, act: :corrected })
  may_edit(user_id, role, from, current => current.claims.put(id, Private("ROS", recorded)))
}

test "each side takes a claim through its own steps, and nobody else can" {
  (from, to) = (each(Status.all), each(Status.all))
  dealer_may = (from, to) is (:waiting, :waiting | :withdrawn)
  assessor_may = (from, to) is (:waiting | :in_review, :in_review | :settled)
  expect may_save("ann", :dealer, from, sample_claim(to)) == dealer_may
  expect may_save("ida", :assessor, from, sample_claim(to)) == assessor_may
  expect not may_save("bo", :dealer, from, sample_claim(to))
  expect not may_save("ann", :assessor, from, sample_claim(to))
}

test "a new claim comes from its own dealer, and has no rulings" {
  status = each(Status.all)
  expect may_save("ann", :dealer, :withdrawn, sample_claim(status), id: "2") == (status is :waiting)
  expect not may_save("bo", each(Role.all), :withdrawn, sample_claim(status), id: "2")
}

test "a dealer can't name their own rate or price" {
  var dear_labor = sample_claim(:waiting), dear_part = sample_claim(:waiting)
  dear_labor.terms.hourly_rate = 51.00
  dear_part.terms.steps = small_list()
    .map(it => part(it.id, it.details.name, 999.00, it.details.minutes, it.details.behind))
  expect not may_save("ann", :dealer, :waiting, each(dear_labor, dear_part))
}

test "an assessor can't change the visit or its terms" {
  var other_visit = sample_claim(:in_review), other_terms = sample_claim(:in_review)
  other_visit.visit.replaced = [element]
  other_terms.terms.steps = []
  expect not may_save("ida", :assessor, :waiting, each(other_visit, other_terms))
}

test "a claim is never deleted or moved, and keeps its history" {
  expect not may_edit("ann", each(Role.all), :waiting, current => current.claims.remove("1"))
  expect not may_edit(
    "bo",
    :dealer,
    :waiting,
    current => current.claims.put("1", Private("BER", sample_claim(:waiting))),
  )

  var forged = sample_claim(:waiting)
  forged.history[0].user_id = "bo"
  expect not may_save("ann", :dealer, :waiting, forged)
}
