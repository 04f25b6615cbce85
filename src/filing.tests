import tasks
import test_tabs { BrowserTab, css }
import server/scenarios { anonymous, becomes_true, wait }
import ../share/dealer { DealerDetails }
import ../share/parts { cover, element, probe, wand }
import ../share/ruling { Ruling }
import ./account { signed_in }
import ./assessing
import ./claims
import ./dealers
import ./desk { Desk, limescale }
import ./example_machine { heating_element, safety_thermostat }
import ./machines { add_machine, change_part, take_off }
import ./main { play }
import ./pages { filled_in_form, totals }
import ./people { invited, moving }
import ./saved_claim { day, sample_visit }

with scenarios

test "each dealer has their own numbers and their own rate" {
  play(() => {
    desk = Desk()
    expect desk.send(desk.ann, [element, probe]) == "ROS-0001"
    expect desk.send(desk.bo, [element, probe]) == "BER-0001"
    expect desk.send(desk.ann, [wand], "A-200") == "ROS-0002"
    expect desk.shown("ROS-0001").statement.payment.total == 158.82
    expect desk.shown("BER-0001").statement.payment.total == 178.25
    expect desk.send(desk.ida, [wand]) fails e and e.message == "Only a dealer can send a claim."
  })
}

test "a claim is seen by its dealer's people, and by no other dealer's" {
  play(() => {
    desk = Desk()
    reading = Server.claims.one(desk.send(desk.ann, [wand]))
    expect invited("Al", employer: "ROS").0.send(reading).dealer == "Rossi"
    expect desk.bo.send(reading) fails e and e.message == "There's no such claim."
    expect anonymous().send(reading) fails e and e.kind is :signed_out

    _ = signed_in("admin").send(moving(desk.ann_id, "ROS", "BER"))
    expect desk.ann.send(reading) fails e and e.kind is :not_found
  })
}

test "a claim keeps its prices, times and rate when the lists change" {
  play(() => {
    desk = Desk()
    id = desk.send(desk.ann, [element, probe])
    as_sent = desk.shown(id)
    change_part(desk.ida, desk.machine, element, it => { it.price = 100.00 })
    change_part(desk.ida, desk.machine, cover, it => { it.minutes = 25 })
    _ = take_off(desk.ida, desk.machine, probe)
    rossi = DealerDetails { name: "Rossi", town: "Turin", hourly_rate: 50.00 }
    _ = desk.ida.send(Server.dealers.update("ROS", Edit.of(rossi, DealerDetails {
      ..rossi,
      hourly_rate: 80.00,
    })))

    expect desk.shown(id) == as_sent
    expect desk.shown(desk.send(desk.ann, [element], "A-200")).statement.payment.total == 180.00
    expect desk.send(desk.ann, [probe], "A-300") fails e
      and e.message.contains("no longer on this machine's list")
  })
}

test "a visit has happened, and comes after the installation" {
  play(() => {
    desk = Desk()
    var entered = sample_visit(desk.machine, [wand])
    for future in ["2027-03-02", "9999-12-31"] {
      entered.visited_on = day(future)
      expect desk.ann.send(Server.filing.send(entered)) fails e
        and e.message == "The visit can't be in the future."
    }

    entered.visited_on = day("2026-05-09")
    expect desk.ann.send(Server.filing.send(entered)) fails e
      and e.message == "It can't have been installed after the visit."
    for fine in ["2026-05-10", "2027-03-01"] {
      entered.visited_on = day(fine)
      _ = desk.ann.send(Server.filing.send(entered))
    }
  })
}

test "a visit's day may be claimed once it has begun anywhere in the world" {
  play(() => {
    var desk = Desk.with_example()
    desk.move_to("2027-03-01T09:59:00Z")
    expect desk.send_dated(desk.ann, "2024-02-29", "2027-03-02") fails e
      and e.message == "The visit can't be in the future."
    desk.move_to("2027-03-01T10:00:00Z")
    expect desk.send_dated(desk.ann, "2024-02-29", "2027-03-02") == "ROS-0001"
  })
}

test "only A to Z and digits count in a serial number" with test_tabs {
  play(() => {
    desk = Desk()
    expect desk.send(desk.ann, [wand], "Д-100") == "ROS-0001"
    expect desk.send(desk.ann, [wand], "Б-100") fails e
      and e.message.starts_with("That visit is already on ROS-0001.")
    tab = filled_in_form(desk)
    tab.type("Serial number", "ДБ")
    tab.click("Wand (P-6)")
    tab.click("Send claim")
    expect tab.texts(css(".field-error")) == ["Enter the serial number from the machine's plate."]
  })
}

test "visits on different days each get their own steps" {
  play(() => {
    desk = Desk.with_example()
    next_day = Visit {
      ..sample_visit(desk.machine, [safety_thermostat]),
      visited_on: day("2027-02-26"),
    }

    ids = [
      desk.send(desk.ann, [heating_element]),
      desk.ann.send(Server.filing.send(next_day)),
      desk.send(desk.ann, [heating_element, safety_thermostat], "A-200"),
    ]
    paid = ids.map(id => desk.shown(id).statement.payment)
    expect paid.map(it => (it.minutes, it.total)) == [(83, 195.67), (33, 48.80), (93, 225.30)]
  })
}

test "two colleagues can't split a visit over two claims, even at the same moment" {
  play(() => {
    desk = Desk()
    colleagues = [copy desk.ann, invited("Al", employer: "ROS").0]
    halves = [
      sample_visit(desk.machine, [element], "A-100"),
      sample_visit(desk.machine, [probe], "a 100"),
    ]
    replies = simulate(
      only: [],
      () => tasks.map_index(2, i => colleagues[i].post_call(Server.filing.send(halves[i]))),
    )
    expect replies.count(reply => reply.status() == 200) == 1
    expect replies.count(reply => reply.contains("That visit is already on ROS-0001.")) == 1
  })
}

test "a claim is saved once, even if the server crashes or its disk fails" {
  set_time_limit(120s)
  play(() => {
    desk = Desk()
    same_call = desk.ann.with_header("idempotency-key", "first")
    _ = simulate(() => same_call.post_call(Server.filing.send(sample_visit(desk.machine, [wand]))))
    expect desk.send(same_call, [wand]) == "ROS-0001"
    expect desk.send(desk.ann, [wand], "A-200") == "ROS-0002"
  })
}

test "the first ruling locks a claim" {
  play(() => {
    desk = Desk()
    id = desk.send(desk.ann, [element, probe])
    desk.rule(id, probe, each(Ruling.approved, limescale))
    expect desk.ann.send(desk.correction(id, [element])) fails e and e.message == locked
    expect desk.ann.send(Server.filing.withdraw(desk.seen(id))) fails e and e.message == locked
  })
}

const locked = "The assessor has begun ruling on this claim, so it can't be changed."

test "of a correction and a ruling that cross, exactly one is saved" {
  play(() => {
    desk = Desk()
    id = desk.send(desk.ann, [element])
    correction = desk.correction(id, [element, wand])
    approval = Server.assessing.rule(desk.seen_part(id, element), :approved)
    replies = simulate(only: [], () => tasks.map_index(2, i => if i == 0 {
      desk.ann.post_call(correction)
    } else {
      desk.ida.post_call(approval)
    }))

    shown = desk.shown(id)
    outcome = (
      replies[0].status() == 200,
      replies[1].status() == 200,
      shown.status,
      shown.visit.replaced.size,
    )
    expect outcome is (true, false, :waiting, 2) | (false, true, :in_review, 1)
  })
}

test "nobody else can correct or withdraw a dealer's claim" {
  play(() => {
    desk = Desk()
    id = desk.send(desk.ann, [element])
    for (person, reason) in [
      (desk.bo, "There's no such claim."),
      (desk.ida, "Only its dealer can change a claim."),
    ] {
      expect person.send(desk.correction(id, [wand])) fails e and e.message == reason
      expect person.send(Server.filing.withdraw(desk.seen(id))) fails e and e.message == reason
    }
  })
}

test "a correction can't turn a claim into a second one for a visit" {
  play(() => {
    desk = Desk()
    (first, second) = (desk.send(desk.ann, [element]), desk.send(desk.ann, [probe], "A-200"))
    change = Edit.of(desk.shown(second).visit, sample_visit(desk.machine, [probe]))
    expect desk.ann.send(Server.filing.correct(second, change)) fails e
      and e.message.contains("already on {first}")
  })
}

test "a screen that's out of date can't overwrite or withdraw a correction" {
  play(() => {
    desk = Desk()
    id = desk.send(desk.ann, [element])
    (late, withdrawal) = (desk.correction(id, [probe]), Server.filing.withdraw(desk.seen(id)))
    _ = desk.ann.send(desk.correction(id, [wand]))
    expect desk.ann.send(late) fails e and e.code == "changed_elsewhere"
    expect desk.ann.send(withdrawal) fails e and e.code == "changed_elsewhere"
  })
}

test "a correction takes today's prices" {
  play(() => {
    desk = Desk()
    id = desk.send(desk.ann, [wand])
    change_part(desk.ida, desk.machine, wand, it => { it.price = 60.00 })
    _ = desk.ann.send(desk.correction(id, [wand]))
    expect desk.shown(id).statement.payment.total == 67.50
  })
}

// ## Through the page

test "the estimate follows the ticks, and matches the claim that's sent" with test_tabs {
  play(() => {
    tab = filled_in_form(Desk())
    for name in ["Element (P-3)", "Wand (P-6)", "Wand (P-6)"] { tab.click(name) }
    tab.type("Find a part", "p-4")
    tab.press_in("Find a part", "enter")
    expect tab.texts(css(".ticks label > span")) == ["Probe P-4", "€18.25"]
    tab.click("Probe (P-4)")
    expect tab.texts(css(".steps li")) == [
      "Panel (P-1) shared by 2 5 min",
      "Cover (P-2) shared by 2 11 min",
      "Element (P-3) 30 min",
      "Probe (P-4) 7 min",
    ]
    expect totals(tab)
      == "Parts | €114.65 | Labor 53 min at €50.00/h | €44.17 | If approved | €158.82"

    tab.click("Send claim")
    expect tab.address() == "/claims/ROS-0001" and totals(tab).ends_with("Claimed | €158.82")
  })
}

test "a mistake is explained, and what was entered outlasts a reload" with test_tabs {
  play(() => {
    tab = filled_in_form(Desk())
    tab.click("Send claim")
    expect tab.texts(css(".field-error")) == ["Tick each part that you replaced."]
    tab.click("Wand (P-6)")
    tab.type("Date of visit", "2027-04-01")
    tab.click("Send claim")
    expect tab.texts(css(".field-error")) == ["The visit can't be in the future."]
    tab.reload()
    expect tab.is_checked("Wand (P-6)") and tab.value("Customer") == "Bar Roma"
  })
}

test "choosing another machine clears the ticks" with test_tabs {
  play(() => {
    desk = Desk()
    _ = add_machine(desk.ida, "Brera")
    tab = filled_in_form(desk)
    tab.click("Wand (P-6)")
    tab.type("Machine", "Brera")
    expect not tab.is_checked("Wand (P-6)") and totals(tab).ends_with("€0.00")
  })
}

test "a claim is sent once, whatever the network does" with test_tabs {
  play(() => {
    desk = Desk()
    tab = filled_in_form(desk)
    tab.click("Wand (P-6)")
    tab.set_network(each(:lost_request(1), :lost_reply(1), :repeat(5s)))
    tab.click("Send claim")
    wait(45s)
    expect tab.address() == "/claims/ROS-0001"
    expect desk.shown("ROS-0002") fails e and e.kind is :not_found
  })
}

test "a dealer corrects a claim, and the assessor who has it open is stopped once" with test_tabs {
  play(() => {
    desk = Desk()
    id = desk.send(desk.ann, [probe])
    (shop, office) = (desk.ann.open_tab("/claims/{id}"), desk.ida.open_tab("/claims/{id}"))
    expect not office.is_visible("Correct")
    shop.click("Correct")
    shop.click("Element (P-3)")
    shop.click("Save correction")
    expect totals(shop).ends_with("Claimed | €158.82")

    approve = each("Approve Probe (P-4)", "Approve remaining parts")
    office.click(approve)
    expect office.has_text(css("body"), "has changed since") and desk.shown(id).status is :waiting
    office.click(approve)
    expect becomes_true(15s, () => shop.is_visible("In review")) and not shop.is_visible("Correct")
  })
}

test "a dealer who is correcting a claim is told when ruling begins" with test_tabs {
  play(() => {
    desk = Desk()
    id = desk.send(desk.ann, [probe])
    tab = desk.ann.open_tab("/claims/{id}/correct")
    desk.rule(id, probe, :approved)
    expect becomes_true(15s, () => tab.is_visible(locked)) and tab.is_disabled("Save correction")
  })
}

test "a withdrawn claim can't be ruled on, and frees its visit" with test_tabs {
  play(() => {
    desk = Desk()
    id = desk.send(desk.ann, [probe])
    tab = desk.ann.open_tab("/claims/{id}")
    tab.click("Withdraw")
    tab.click("Withdraw it")
    expect tab.is_visible("Withdrawn, not paid")
    expect desk.rule(id, probe, :approved) fails e and e.message == "This claim has been withdrawn."
    expect desk.send(desk.ann, [probe]) == "ROS-0002"
  })
}

test "a correction can drop a part that has left the list" with test_tabs {
  play(() => {
    desk = Desk()
    id = desk.send(desk.ann, [probe, wand])
    _ = take_off(desk.ida, desk.machine, probe)
    tab = desk.ann.open_tab("/claims/{id}/correct")
    tab.click("Untick it")
    tab.click("Save correction")
    expect totals(tab).ends_with("Claimed | €59.50")
  })
}
