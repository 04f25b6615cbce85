// These tests break each rule in `State.rules` on purpose. The mutations never do, so nothing else
// would notice if a rule were weakened or removed.
import server/private_rows { Private }
import ../share/dealer { DealerDetails }
import ../share/machine { Machine }
import ../share/parts { cover, element, part, probe, small_list }
import ../share/payment { Amounts }
import ../share/ruling { Status }
import ./saved_claim { Act, Claim, sample_claim, sample_event, sample_visit, taken_to }
import ./state { Dealer, sample_state }

// Returns the name of the first rule that the edit breaks, so that no rule can stand in for another
// that has been lost.
pub fn refusal_from(before: State, user_id: Str, role: Role, make_edit: fn(edit State)) -> Text? {
  var after = copy before, tx = saved_state.fake_tx(user_id, Moment.epoch(), role.rank())
  make_edit(edit after)
  saved_state.run_rules(before, after, edit tx)
  tx.broken_rule.map(broken => "{broken}")
}

test "only an assessor can set someone else's name" {
  expect refusal_from(State {}, "ann", :dealer, db => db.names.put("ann", "Ann")) is none
  expect refusal_from(State {}, "bo", :dealer, db => db.names.put("ann", "Ann"))
    == "only an assessor can set someone else's name"
  expect refusal_from(State {}, "bo", :assessor, db => db.names.put("ann", "Ann")) is none
}

test "only an assessor changes the maker's lists" {
  role = each(Role.dealer, Role.assessor)
  rossi = Dealer { details: DealerDetails { name: "Rossi", town: "Turin", hourly_rate: 999.00 } }
  aurora = Machine { model: machine.Model { name: "Aurora" } }
  broken: Text? = if role is :assessor {
    none
  } else {
    "only an assessor changes the maker's lists"
  }

  expect refusal_from(State {}, "ann", role, db => db.dealers.put("ROS", rossi)) == broken
  expect refusal_from(State {}, "ann", role, db => db.machines.put("aurora", aurora)) == broken
}

// ## Claims

// Ann has sent the claim "1", which has this status.
fn refusal_of_edit(user_id: Str, role: Role, status: Status, make_edit: fn(edit State)) -> Text? {
  refusal_from(sample_state(sample_claim(status)), user_id, role, make_edit)
}

fn refusal(user_id: Str, role: Role, from: Status, changed: Claim, id: Str = "1") -> Text? {
  refusal_of_edit(user_id, role, from, current => current.claims.put(id, Private("ROS", changed)))
}

// What's saved when Ann corrects her claim, and when Ida takes it to a status.
fn corrected() -> Claim { taken_to(sample_claim(:waiting), :waiting, "ann") }
fn assessed(from: Status, to: Status) -> Claim { taken_to(sample_claim(from), to, "ida") }

pub const dealers_rule = "a dealer changes only their own claims, and only until ruling begins"

pub const assessors_rule =
  "an assessor only opens or withdraws an adjustment, or rules on what others entered"

const history_rule = "a claim's history tells of each change, and who made it"
const status_rule = "a claim's status agrees with its history"

test "each side takes a claim through its own steps, and nobody else can" {
  (from, to) = (each(Status.all), each(Status.all))
  dealer_may = (from, to) is (:waiting, :waiting | :withdrawn)
  assessor_may = (from, to) is (:waiting | :in_review, :in_review | :settled)
  for (person, role, may) in [
    ("ann", Role.dealer, dealer_may),
    ("ida", Role.assessor, assessor_may),
    ("bo", Role.dealer, false),
    ("ann", Role.assessor, false),
  ] {
    rule = if role is :dealer { dealers_rule } else { assessors_rule }
    expect refusal(person, role, from, taken_to(sample_claim(from), to, person))
      == if may { none } else { some(Text(rule)) }
  }
}

test "a new claim comes from its own dealer, and has no rulings" {
  status = each(Status.all)
  expect refusal("ann", :dealer, :withdrawn, sample_claim(status), id: "2")
    == if status is :waiting { none } else { some(Text(dealers_rule)) }
  expect refusal("bo", :dealer, :withdrawn, sample_claim(status), id: "2") == dealers_rule
  for role in [Role.assessor, :admin] {
    expect refusal("bo", role, :withdrawn, sample_claim(status), id: "2") == assessors_rule
  }
}

test "a dealer can't name their own rate or price" {
  var dear_labor = corrected(), dear_part = corrected()
  dear_labor.terms.hourly_rate = 51.00
  dear_part.terms.steps = small_list()
    .map(it => part(it.id, it.details.name, 999.00, it.details.minutes, it.details.behind))
  expect refusal("ann", :dealer, :waiting, each(dear_labor, dear_part))
    == "a claim is priced from the maker's lists"
}

test "a dealer can't name their own time or warranty, or claim a part that has no terms" {
  var slow = corrected(), covered = corrected(), unlisted = corrected()
  slow.terms.steps =
    small_list().map(it => part(it.id, it.details.name, it.details.price, 99, it.details.behind))
  covered.terms.model.warranty_months = 60
  unlisted.visit.replaced = [element, 99]
  expect refusal("ann", :dealer, :waiting, each(slow, covered, unlisted))
    == "a claim is priced from the maker's lists"
}

test "an assessor can't change the visit or its terms" {
  var other_visit = assessed(:waiting, :in_review), other_terms = assessed(:waiting, :in_review)
  other_visit.visit.replaced = [element]
  other_terms.terms.steps = []
  expect refusal("ida", :assessor, :waiting, each(other_visit, other_terms)) == assessors_rule
}

test "a claim is never deleted or moved, and keeps its history" {
  rule = "a claim is never deleted or moved, and keeps its history"
  expect refusal_of_edit("ann", each(Role.all), :waiting, current => current.claims.remove("1"))
    == rule
  expect refusal_of_edit(
    "bo",
    :dealer,
    :waiting,
    current => current.claims.put("1", Private("BER", sample_claim(:waiting))),
  ) == rule

  var forged = corrected()
  forged.history[0].user_id = "bo"
  expect refusal("ann", :dealer, :waiting, forged) == rule
}

test "only an admin says who works for a dealer" {
  (role, person, code) = (each(Role.all), each("ann", "cy"), each(some(Text("BER")), none))
  broken = refusal_of_edit("ida", role, :waiting, current => {
    if code is some(to) {
      current.employers.put(person, to)
    } else {
      current.employers.remove("ann")
    }
  })

  expect broken == match role {
    :dealer => some(Text("only an assessor changes the maker's lists"))
    :assessor => some(Text("only an admin says who works for a dealer"))
    :admin => none
  }
}

test "a dealer or a machine is never removed" {
  rule = "a dealer or a machine is never removed"
  expect refusal_of_edit("ida", :admin, :settled, current => current.dealers.remove("ROS")) == rule
  expect refusal_of_edit("ida", :admin, :settled, current => current.machines.remove("aurora"))
    == rule
}

test "a new or edited part names each step once, and one that's saved may stay as it is" {
  var before = sample_state(sample_claim(:waiting)), aurora = before.machine("aurora")
  aurora.parts = small_list() + [part(7, "Tip", 3.00, 2, [cover, probe, cover])]
  before.machines.put("aurora", aurora)
  for (id, added, is_kept) in [
    ("aurora", [aurora.parts[6], part(8, "Nut", 1.00, 1, [cover, probe])], true),
    ("aurora", [aurora.parts[6], part(8, "Nut", 1.00, 1, [cover, cover])], false),
    (
      "aurora",
      [part(7, "Tip", 4.00, 2, [cover, probe, cover]), part(8, "Nut", 1.00, 1, [])],
      false,
    ),
    ("brera", [aurora.parts[6], part(8, "Nut", 1.00, 1, [])], false),
  ] {
    changed = Machine { model: machine.Model { name: id }, parts: small_list() + added }
    expect refusal_from(before, "ida", :assessor, current => current.machines.put(id, changed))
      == if is_kept { none } else { some(Text("a new or edited part names each step once")) }
  }
}

test "no two dealers have the same name" {
  namesake = Dealer { details: DealerDetails { name: "ros ", town: "Milan", hourly_rate: 90.00 } }
  code = each("BER", "NEW", "ROS")
  expect refusal_of_edit("ida", :admin, :settled, current => current.dealers.put(code, namesake))
    == if code == "ROS" { none } else { some(Text("no two dealers have the same name")) }
}

test "a settled claim has one settling in its history, and an open claim has none" {
  var undated = assessed(:waiting, :settled), twice = copy undated
  _ = undated.history.pop()
  twice.history.push(sample_event("ida", :settled))
  still_open = Claim { ..assessed(:waiting, :settled), status: :in_review, settled_for: none }
  expect refusal("ida", :assessor, :waiting, each(undated, twice)) == status_rule
  expect refusal("ida", :assessor, :waiting, still_open) == history_rule
}

test "a withdrawn claim has a withdrawal in its history, and no other claim does" {
  unrecorded = Claim { ..corrected(), status: :withdrawn }
  still_open = Claim { ..sample_claim(:withdrawn), status: :waiting }
  expect refusal("ann", :dealer, :waiting, each(unrecorded, still_open)) == history_rule
  var twice = sample_claim(:withdrawn)
  twice.history.push(sample_event("ann", :withdrew))
  expect refusal("ann", :dealer, :waiting, twice) == status_rule
}

test "an assessor can't rule on a part that only had to come off" {
  var ruled = assessed(:waiting, :in_review)
  ruled.rulings[cover] = :approved
  ruled.history.push(sample_event("ida", :ruled(cover, :approved)))
  expect refusal("ida", :assessor, :waiting, ruled) == "only a part that's on a claim has a ruling"
}

test "an assessor can change a ruling, but can't take it back" {
  var changed = sample_claim(:in_review)
  changed.rulings[element] = :refused("Limescale")
  changed.history.push(sample_event("ida", :ruled(element, :refused("Limescale"))))
  expect refusal("ida", :assessor, :in_review, changed) is none
  _ = changed.rulings.swap_remove(probe)
  expect refusal("ida", :assessor, :in_review, changed) == assessors_rule
}

test "a ruling is in the history, as it was given" {
  var changed = sample_claim(:in_review)
  changed.rulings[element] = :refused("Limescale")
  told = Act.ruled(element, :refused("Limescale"))
  for acts in [
    List<Act>(),
    [Act.ruled(probe, :approved)],
    [Act.ruled(element, :refused("Dropped"))],
    [told, Act.ruled(probe, :refused("Limescale"))],
    [told, Act.corrected],
    [told, Act.sent],
  ] {
    history = changed.history + acts.map(act => sample_event("ida", act))
    expect refusal("ida", :assessor, :in_review, Claim { ..changed, history }) == history_rule
  }
}

test "a correction is in the history, and can't pass for a withdrawal" {
  var changed = sample_claim(each(Status.waiting, Status.withdrawn))
  if each(true, false) {
    changed.visit.customer = "Bar Milano"
  } else {
    _ = changed.terms.steps.pop()
  }

  expect refusal("ann", :dealer, :waiting, changed) == history_rule
}

test "a change isn't put down to someone else, or to another time" {
  for (person, role, id, truthful) in [
    (
      "ann",
      Role.dealer,
      "2",
      Claim { ..sample_claim(:waiting), visit: sample_visit("aurora", [probe], "A-200") },
    ),
    ("ann", Role.dealer, "1", corrected()),
    ("ida", Role.assessor, "1", assessed(:waiting, :settled)),
  ] {
    expect refusal(person, role, :waiting, truthful, id) is none
    var other_person = copy truthful, other_time = copy truthful
    last = truthful.history.size - 1
    other_person.history[last].user_id = "bo"
    other_time.history[last].at += 24h
    for forged in [other_person, other_time] {
      expect refusal(person, role, :waiting, forged, id) == history_rule
    }
  }
}

test "a claim is settled for the amounts that it showed, and they never change" {
  right = Amounts { minutes: 53, for_parts: 114.65, for_labor: 44.17, total: 158.82 }
  wrong = each(
    Amounts { ..right, minutes: 54 },
    Amounts { ..right, for_parts: 114.64 },
    Amounts { ..right, for_labor: 44.16 },
    Amounts { ..right, total: 158.81 },
  )
  settled = assessed(:in_review, :settled)
  expect refusal("ida", :assessor, :in_review, Claim { ..settled, settled_for: right }) is none
  expect refusal("ida", :assessor, :in_review, Claim { ..settled, settled_for: wrong })
    == "a claim is settled for the amounts that it showed"
  expect refusal("ida", :admin, :settled, Claim { ..sample_claim(:settled), settled_for: wrong })
    == assessors_rule
}

// ## Limits

fn numbered_claim(number: Int) -> Claim {
  Claim { ..sample_claim(:waiting), visit: sample_visit("aurora", [probe], "N-{number}") }
}

test "a day's claims are limited for each dealer, and those over the limit can still change" {
  (count, code) = (each(199, 200, 201), each("ROS", "BER"))
  var before = sample_state(sample_claim(:waiting))
  for number in 2..=count {
    before.claims.put("{number}", Private("ROS", numbered_claim(number)))
  }

  sender = if code == "ROS" { "ann" } else { "bo" }
  sent = Claim { ..numbered_claim(0), history: [sample_event(sender, :sent)] }
  expect refusal_from(
    before,
    sender,
    :dealer,
    current => current.claims.put("0", Private(code, sent)),
  )
    == if code == "BER" or count == 199 {
      none
    } else {
      some(Text("a dealer sends only so many claims in a day"))
    }

  expect refusal_from(
    before,
    "ann",
    :dealer,
    current => current.claims.put("1", Private("ROS", corrected())),
  ) is none
}

test "a claim's corrections are limited, and one that's over the limit can still be closed" {
  (count, to) = (each(19, 20, 21), each(Status.all))
  var saved = sample_claim(:waiting)
  for _ in 0..count { saved = taken_to(saved, :waiting, "ann") }
  (person, role) = if to is :waiting | :withdrawn {
    ("ann", Role.dealer)
  } else {
    ("ida", Role.assessor)
  }

  changed = Private("ROS", taken_to(saved, to, person))
  expect refusal_from(
    sample_state(saved),
    person,
    role,
    current => current.claims.put("1", changed),
  )
    == if to is :waiting and count >= 20 {
      some(Text("a claim is corrected only so often"))
    } else {
      none
    }
}
