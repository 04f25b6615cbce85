import calls { Edit, Seen }
import tasks
import server/scenarios { kill, Reply, start, TestClient }
import ../share/dealer { DealerDetails }
import ./account { signed_in }
import ./assessing
import ./dealers
import ./desk { Desk, limescale, opening }
import ./example_machine {
  boiler_insulation, cup_tray, group_solenoid, heating_element, pressure_switch, safety_thermostat,
  side_panels,
}
import ./filing
import ./machines { change_part, take_off }
import ./main { play }
import ./people { invited }
import ./claims { ClaimVersion }

with scenarios

test "an appeal pays for the part and the steps that weren't paid, or nothing if it's refused" {
  play(() => {
    desk = Desk.with_refused_element()
    as_it_was = desk.shown("ROS-0001")
    expect desk.amounts("ROS-0001") == "71, 76.10, 59.17, 135.27"
    id = desk.ann.send(opening([heating_element]))
    expect id == "ROS-0001-A1" and desk.amounts(id) == "60, 126.50, 50.00, 176.50"
    (refused, paid): (List<PartId>, Text) =
      each(([], "60, 126.50, 50.00, 176.50"), ([heating_element], "0, 0.00, 0.00, 0.00"))
    expect desk.decide(id, refused) == paid
    kill()
    start([])
    expect desk.amounts(id) == paid and desk.shown("ROS-0001") == as_it_was
    expect desk.paid_in_all() == if refused.is_empty() { 311.77 } else { 135.27 }
  })
}

test "the visit keeps its rate and its steps, and any other part is copied as the list is now" {
  play(() => {
    desk = Desk.with_settled([heating_element])
    rossi = DealerDetails { name: "Rossi", town: "Turin", hourly_rate: 50.00 }
    _ = desk.ida.send(Server.dealers.update("ROS", Edit.of(rossi, DealerDetails {
      ..rossi,
      hourly_rate: 60.00,
    })))

    change_part(desk.ida, desk.machine, side_panels, it => { it.minutes = 12 })
    change_part(desk.ida, desk.machine, boiler_insulation, it => { it.price = 40.00 })
    change_part(desk.ida, desk.machine, pressure_switch, it => { it.price = 65.00 })
    first = desk.ann.send(opening([pressure_switch]))
    change_part(desk.ida, desk.machine, pressure_switch, it => { it.price = 99.00 })
    expect desk.decide(first) == "17, 65.00, 14.16, 79.16"
    expect desk.decide(desk.ann.send(opening([boiler_insulation]))) == "0, 29.00, 0.00, 29.00"
    expect desk.paid_in_all() == 303.83
  })
}

test "a part or a step that has left the list can still be named, at its saved price" {
  play(() => {
    desk = Desk.with_refused_element()
    for id in [heating_element, safety_thermostat, boiler_insulation] {
      _ = take_off(desk.ida, desk.machine, id)
    }

    expect desk.decide(desk.ann.send(opening([heating_element, boiler_insulation])))
      == "60, 155.50, 50.00, 205.50"
  })
}

test "a settled adjustment fixes a price, even if it's refused, and a withdrawn one doesn't" {
  play(() => {
    (desk, is_withdrawn) = (Desk.with_settled([heating_element]), each(true, false))
    first = desk.ann.send(opening([safety_thermostat]))
    if is_withdrawn {
      desk.ann.send(Server.filing.withdraw(desk.seen(first)))
    } else {
      _ = desk.decide(first, refused: [safety_thermostat])
    }

    change_part(desk.ida, desk.machine, safety_thermostat, it => { it.price = 30.00 })
    expect desk.decide(desk.ann.send(opening([safety_thermostat])))
      == if is_withdrawn { "10, 30.00, 8.33, 38.33" } else { "10, 21.30, 8.33, 29.63" }
  })
}

test "an assessor's adjustment can go both ways at once, and the dealer can only watch" {
  play(() => {
    desk = Desk.with_settled([heating_element], refused: [safety_thermostat])
    id = desk.ida.send(opening([heating_element, safety_thermostat]))
    expect desk.amounts(id) == "-50, -105.20, -41.67, -146.87"
    expect desk.ann.send(Server.claims.one(id)).statement == desk.shown(id).statement
    expect desk.ann.send(Server.filing.withdraw(desk.seen(id))) fails e
      and e.message == "Only an assessor can withdraw this adjustment."
    expect desk.ann.send(opening([safety_thermostat])) fails e
      and e.message.starts_with("ROS-0001-A1 is still open")

    desk.rule(id, heating_element, limescale)
    expect desk.ida.send(Server.assessing.settle(desk.seen(id))) fails e
      and e.message == "Approve or refuse every part before you settle the adjustment."
    expect desk.decide(id) == "-50, -105.20, -41.67, -146.87"
  })
}

test "only a settled claim can be adjusted" {
  play(() => {
    desk = Desk.with_refused_element()
    ids = ["B", "C", "D"].map(serial => desk.send(desk.ann, [cup_tray], serial))
    desk.rule(ids[1], cup_tray, limescale)
    desk.ann.send(Server.filing.withdraw(desk.seen(ids[2])))
    desk.settle(desk.ann.send(opening([cup_tray])))
    for person in [copy desk.ann, copy desk.ida] {
      for id in ids {
        expect person.send(opening([cup_tray], id)) fails e
          and e.message == "Only a settled claim can be adjusted."
      }

      expect person.send(opening([heating_element], "ROS-0001-A1")) fails e
        and e.message == "This is an adjustment of ROS-0001, so adjust that claim."
    }

    desk.settle(ids[0])
    expect desk.ida.send(opening([cup_tray], ids[0])) == "ROS-0002-A1"
  })
}

test "an adjustment with the wrong parts or no reason is refused, and uses up no number" {
  play(() => {
    desk = Desk.with_refused_element()
    expect desk.ann.send(opening([heating_element, safety_thermostat])) fails e
      and e.message == "Safety thermostat (4120) already stands approved."
    expect desk.ann.send(opening([99])) fails e
      and e.message == "A part that you ticked is on neither this visit nor its machine's list."
    for never_ruled in [cup_tray, pressure_switch] {
      expect desk.ida.send(opening([heating_element, never_ruled])) fails e
        and e.message.contains("was never ruled on for this visit")
    }

    // The page's types can't hold these, so they're sent as a stranger's program would.
    for (reason, named, message) in [
      ("Again", "", "Tick each part to adjust."),
      ("Again", "10,10", "Tick each part to adjust."),
      (" ", "10", "Give a reason"),
      ("a".repeat(301), "10", "Give a reason"),
    ] {
      for person in [copy desk.ann, copy desk.ida] {
        reply = post_opening(person, reason, named)
        expect reply.status() == 400 and reply.contains(message)
      }
    }

    expect post_opening(desk.ann, "Again", "10").contains("ROS-0001-A1")
  })
}

fn post_opening(person: TestClient, reason: Str, named: Str) -> Reply {
  person.post(
    "/_calls/adjusting/open",
    "\{\"claim_id\":\"ROS-0001\",\"request\":\{\"reason\":\"{reason}\",\"named\":[{named}]}}",
  )
}

test "an adjustment is never edited, and is withdrawn only by its own side, before any ruling" {
  play(() => {
    desk = Desk.with_refused_element()
    (opener, other) = each((copy desk.ann, copy desk.ida), (copy desk.ida, copy desk.ann))
    first = opener.send(opening([heating_element]))
    expect opener.send(desk.correction(first, [cup_tray])) fails e
      and e.message == "An adjustment can't be edited."
    expect other.send(Server.filing.withdraw(desk.seen(first))) fails e and e.kind is :forbidden
    opener.send(Server.filing.withdraw(desk.seen(first)))
    expect desk.rule(first, heating_element, :approved) fails e
      and e.message == "This adjustment has been withdrawn."

    second = opener.send(opening([heating_element]))
    desk.rule(second, heating_element, :approved)
    expect opener.send(Server.filing.withdraw(desk.seen(second))) fails e
      and e.message == "This adjustment has a ruling, so it can't be withdrawn."
    expect second == "ROS-0001-A2" and desk.decide(second) == "60, 126.50, 50.00, 176.50"
    expect desk.rule(second, heating_element, limescale) fails e
      and e.message == "This adjustment has been settled, so it can't be changed."
    expect desk.send(desk.ann, [cup_tray], "B") == "ROS-0002"
  })
}

// ## Who may

test "another dealer gets the same answer as for a number that doesn't exist" {
  play(() => {
    desk = Desk.with_refused_element()
    seen = desk.seen(desk.ann.send(opening([heating_element]))).value
    for id in ["ROS-0001", "ROS-0001-A1", "ROS-0001-A2"] {
      missing = "There's no such claim."
      expect desk.bo.send(Server.claims.one(id)) fails e and e.message == missing
      expect desk.bo.send(Server.adjusting.of_claim(id)) fails e and e.message == missing
      expect desk.bo.send(Server.adjusting.choices(id)) fails e and e.message == missing
      expect desk.bo.send(opening([heating_element], id)) fails e and e.message == missing
      expect desk.bo.send(Server.filing.withdraw(Seen.of(ClaimVersion { ..seen, id }))) fails e
        and e.message == missing
    }
  })
}

// Each of these people is now an assessor.
fn expect_barred(desk: Desk, names: [Str], id: Str) {
  for name in names {
    for call in [
      Server.assessing.rule(desk.seen_part(id, heating_element), :approved),
      Server.assessing.approve_rest(desk.seen(id)),
      Server.assessing.settle(desk.seen(id)),
    ] {
      expect signed_in(name).send(call) fails e
        and e.message
          == "You've acted for the dealer on this claim, so another assessor has to rule on it."
    }
  }
}

test "nobody who sent the claim, or opened or withdrew a dealer's adjustment, rules on one" {
  set_time_limit(2m)
  play(() => {
    (desk, appeal) = (Desk.with_refused_element(), opening([heating_element]))
    people = ["Al", "Cy", "Di", "Ed"].map(name => invited(name, employer: "ROS"))
    people[1].0.send(Server.filing.withdraw(desk.seen(people[0].0.send(appeal))))
    second = people[2].0.send(appeal)
    for id in people.map(it => copy it.1) + [copy desk.ann_id] {
      signed_in("admin").send(Server.people.set_role(id, :assessor))
    }

    expect_barred(desk, ["ann", "al", "cy", "di"], second)
    _ = desk.decide(second, refused: [heating_element])

    // Opening or withdrawing one as an assessor isn't acting for the dealer.
    ed = signed_in("ed")
    ed.send(Server.filing.withdraw(desk.seen(ed.send(appeal))))
    fourth = ed.send(appeal)
    expect_barred(desk, ["ann", "al", "cy", "di"], fourth)
    ed.send(Server.assessing.approve_rest(desk.seen(fourth)))
    expect ed.send(Server.assessing.settle(desk.seen(fourth))) succeeds
  })
}

test "nobody who sent or corrected the claim, or opened or withdrew an appeal, adjusts it as an assessor" {
  set_time_limit(2m)
  play(() => {
    (desk, appeal) = (Desk.with_example(), opening([heating_element]))
    people = ["Al", "Cy", "Di"].map(name => invited(name, employer: "ROS"))
    claim_id = desk.send(desk.ann, [cup_tray])
    _ = people[0].0.send(desk.correction(claim_id, [heating_element]))
    _ = desk.decide(claim_id, refused: [heating_element])
    people[2].0.send(Server.filing.withdraw(desk.seen(people[1].0.send(appeal))))
    for id in people.map(it => copy it.1) + [copy desk.ann_id] {
      signed_in("admin").send(Server.people.set_role(id, :assessor))
    }

    barred = "You've acted for the dealer on this claim, so another assessor has to"
    former = ["ann", "al", "cy", "di"].map(name => signed_in(name))
    for number in 2..=3 {
      for person in former {
        expect person.send(appeal) fails e and e.message == "{barred} adjust it."
      }

      id = desk.ida.send(appeal)
      for person in former {
        expect person.send(Server.filing.withdraw(desk.seen(id))) fails e
          and e.message == "{barred} withdraw this."
      }

      expect id == "ROS-0001-A{number}"
      desk.settle(id)
    }
  })
}

test "someone who only withdrew a claim or an adjustment is told that it's withdrawn" {
  play(() => {
    desk = Desk.with_refused_element()
    (al, al_id) = invited("Al", employer: "ROS")
    claim_id = desk.send(desk.ann, [cup_tray], "B")
    al.send(Server.filing.withdraw(desk.seen(claim_id)))
    for withdrawer in [al, copy desk.ann] {
      withdrawer.send(Server.filing.withdraw(desk.seen(desk.ann.send(opening([heating_element])))))
    }

    for id in [al_id, copy desk.ann_id] {
      signed_in("admin").send(Server.people.set_role(id, :assessor))
    }

    for (name, id, answer) in [
      ("al", "ROS-0002", "This claim has been withdrawn."),
      ("ann", "ROS-0002", "You entered this claim"),
      ("al", "ROS-0001-A1", "This adjustment has been withdrawn."),
      ("al", "ROS-0001-A2", "You've acted for the dealer"),
      ("ann", "ROS-0001-A2", "You've acted for the dealer"),
    ] {
      expect signed_in(name).send(Server.assessing.approve_rest(desk.seen(id))) fails e
        and e.message.starts_with(answer)
    }
  })
}

// ## At the same time

test "of two adjustments that are opened at once, one is saved" {
  set_time_limit(2m)
  play(() => {
    desk = Desk.with_refused_element()
    people = [copy desk.ann, copy desk.ida]
    replies = simulate(only: [], () => tasks.map_index(2, i => people[i].post_call(opening([
      heating_element,
    ]))))
    expect replies.count(reply => reply.status() == 200) == 1
    expect replies.count(reply => reply.contains("ROS-0001-A1 is still open")) == 1
  })
}

test "of a withdrawal and a first ruling that cross, exactly one is saved" {
  set_time_limit(2m)
  play(() => {
    desk = Desk.with_refused_element()
    id = desk.ann.send(opening([heating_element]))
    people = [copy desk.ann, copy desk.ida]
    decisions = [
      Server.filing.withdraw(desk.seen(id)),
      Server.assessing.rule(desk.seen_part(id, heating_element), :approved),
    ]
    replies = simulate(only: [], () => tasks.map_index(2, i => people[i].post_call(decisions[i])))
    expect (replies[0].status() == 200, replies[1].status() == 200, desk.shown(id).status) is (
      true,
      false,
      :withdrawn,
    ) | (false, true, :in_review)
  })
}
