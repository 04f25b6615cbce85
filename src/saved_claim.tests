import ../share/parts { element, probe, small_list }

pub fn day(text: Str) -> Date { Date.parse(text) else panic("that isn't a date") }

pub fn sample_visit(machine_id: Str, replaced: List<PartId>, serial: Str = "A-100") -> Visit {
  Visit {
    machine_id,
    serial,
    customer: "Bar Roma",
    installed_on: day("2026-05-10"),
    visited_on: day("2027-02-25"),
    fault: "It doesn't heat.",
    replaced,
  }
}

// Ann sent this. If its status calls for rulings, both of its parts are approved.
pub fn sample_claim(status: Status) -> Claim {
  ruled: List<PartId> = if status is :in_review | :settled { [element, probe] } else { [] }
  Claim {
    visit: sample_visit("aurora", [element, probe]),
    terms: Terms { model: Model { name: "Aurora" }, steps: small_list(), hourly_rate: 50.00 },
    status,
    rulings: Map.of(ruled, id => (id, Ruling.approved)),
    history: [Event { at: Moment.epoch(), user_id: "ann", act: :sent }],
  }
}

test "a claim with a ruling on one of two parts can only be in review" {
  half = Map.of([element], id => (id, Ruling.approved))
  expect Status.all.filter(status => rulings_fit(status, [element, probe], half)) == [:in_review]
}
