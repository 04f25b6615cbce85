import ../share/parts { element, probe, small_list }

pub fn day(text: Str) -> Date { Date.parse(text) else panic("that isn't a date") }

pub fn sample_visit(machine_id: Str, replaced: List<PartId>, serial: Str = "A-100") -> Visit {
  Visit {
    machine_id,
    serial,
    customer: "Bar Roma",
    installed_on: day("2026-05-10"),
    visited_on: day("2027-02-25"),
    fault: "It doesn't heat.",
    replaced,
  }
}

// Ann sent this. If its status calls for rulings, Ida has approved both of its parts.
pub fn sample_claim(status: Status) -> Claim {
  sent = Claim {
    visit: sample_visit("aurora", [element, probe]),
    terms: Terms { model: Model { name: "Aurora" }, steps: small_list(), hourly_rate: 50.00 },
    history: [sample_event("ann", :sent)],
  }

  match status {
    :waiting => sent
    :withdrawn => taken_to(sent, status, "ann")
    :in_review | :settled => taken_to(sent, status, "ida")
  }
}

const sample_amounts = Amounts { minutes: 53, for_parts: 114.65, for_labor: 44.17, total: 158.82 }

pub fn sample_event(user_id: Str, act: Act) -> Event { Event { at: Moment.epoch(), user_id, act } }

// Gives the claim this status and records it truthfully, whether or not that person may do so.
pub fn taken_to(saved: Claim, status: Status, user_id: Str) -> Claim {
  ruled: List<PartId> = if status is :in_review | :settled { [element, probe] } else { [] }
  var acts = ruled.map(id => Act.ruled(id, :approved))
  match status {
    :waiting => acts.push(:corrected)
    :withdrawn => acts.push(:withdrew)
    :settled => acts.push(:settled)
    :in_review => {}
  }

  Claim {
    ..saved,
    status,
    rulings: Map.of(ruled, id => (id, Ruling.approved)),
    history: saved.history + acts.map(act => sample_event(user_id, act)),
    settled_for: if status is :settled { sample_amounts } else { none },
  }
}

test "a claim with a ruling on one of two parts can only be in review" {
  half = Map.of([element], id => (id, Ruling.approved))
  expect Status.all.filter(status => rulings_fit(status, [element, probe], half)) == [:in_review]
}

test "two visits say the same only if nothing but the order of their ticks differs" {
  entered = sample_visit("aurora", [element, probe])
  expect entered.says_the_same_as(Visit { ..entered, replaced: [probe, element] })
  other = each(
    Visit { ..entered, machine_id: "brera" },
    Visit { ..entered, serial: "a-100" },
    Visit { ..entered, customer: "Bar Sole" },
    Visit { ..entered, installed_on: day("2026-05-11") },
    Visit { ..entered, visited_on: day("2027-02-26") },
    Visit { ..entered, fault: "It leaks." },
    Visit { ..entered, replaced: [element] },
  )
  expect not entered.says_the_same_as(other) and not other.says_the_same_as(entered)
}
