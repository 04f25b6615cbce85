// How much a dealer may send. The numbers are written out, so that a slip in a constant shows.
import calls { CallError }
import tasks
import test_tabs { css }
import time
import server/scenarios { kill, start, TestClient, wait }
import ./background
import ./desk { Desk, opening }
import ./example_machine { cup_tray, heating_element, safety_thermostat, side_panels }
import ./filing
import ./machines { change_part }
import ./main { play }
import ./pages { filled_in_form }
import ./people { invited }
import ./saved_claim { sample_visit }

with scenarios

const too_many_claims =
  "A dealer can send up to 200 claims in one day. Send this one after midnight UTC."

const too_many_corrections =
  "A claim can be corrected up to 20 times. Withdraw this one, and send it again."

fn send_many(desk: Desk, sender: TestClient, prefix: Str, count: Int) {
  for n in 0..count { _ = desk.send(sender, [heating_element], "{prefix}-{n}") }
}

// Returns a claim that has had that many corrections, and is for the element and the cup tray if
// that's an even number.
fn corrected_claim(desk: Desk, count: Int) -> Text {
  id = desk.send(desk.ann, [heating_element, cup_tray])
  for n in 1..=count {
    other = if n % 2 == 0 { cup_tray } else { side_panels }
    _ = desk.ann.send(desk.correction(id, [heating_element, other]))
  }

  id
}

test "a dealer's people send 200 claims between them in one UTC day" {
  set_time_limit(2m)
  play(() => {
    (desk, (al, _)) = (Desk.with_example(), invited("Al", employer: "ROS"))
    send_many(desk, desk.ann, "ANN", 120)
    expect desk.send(al, [heating_element], "ANN-0") fails e and e.message.contains("already on")
    send_many(desk, al, "AL", 80)
    al.send(Server.filing.withdraw(desk.seen("ROS-0001")))
    for sender in [copy desk.ann, copy al] {
      expect desk.send(sender, [cup_tray]) fails e and e.message == too_many_claims
    }

    expect desk.send(desk.bo, [cup_tray]) == "BER-0001"
    expect al.send(desk.correction("ROS-0002", [cup_tray])).replaced == [cup_tray]
    expect al.send(Server.filing.withdraw(desk.seen("ROS-0003"))) succeeds

    kill()
    start([])
    midnight = time.parse("2027-03-02T00:00:00Z") else panic("that's a time")
    wait(midnight - Clock.now() - 1s)
    expect desk.send(desk.ann, [cup_tray]) fails e and e.message == too_many_claims
    wait(midnight - Clock.now())
    expect desk.send(desk.ann, [cup_tray]) == "ROS-0201"
  })
}

test "of two claims that are sent at once for the day's last place, one is saved" {
  set_time_limit(5m)
  play(() => {
    desk = Desk.with_example()
    senders = [copy desk.ann, invited("Al", employer: "ROS").0, copy desk.bo]
    send_many(desk, desk.ann, "ANN", 199)
    replies = simulate(only: [], () => tasks.map_index(3, i => {
      senders[i].post_call(Server.filing.send(sample_visit(desk.machine, [cup_tray], "LAST-{i}")))
    }))

    expect replies.count(reply => reply.contains("ROS-0200")) == 1
    expect replies.count(reply => reply.contains(too_many_claims)) == 1
    expect replies[2].contains("BER-0001")
  })
}

test "the form gives the day's limit, and keeps what was typed" with test_tabs {
  set_time_limit(2m)
  play(() => {
    desk = Desk.with_example()
    send_many(desk, desk.ann, "ANN", 200)
    tab = filled_in_form(desk)
    tab.click("Wand (P-6)")
    tab.click("Send claim")
    expect tab.is_visible(too_many_claims)
    expect tab.value("Serial number") == "A-100" and tab.value("Fault found") == "It leaks."
    expect tab.is_checked("Wand (P-6)")
  })
}

test "a claim is corrected 20 times, and then has to be withdrawn and sent again" {
  play(() => {
    desk = Desk.with_example()
    id = corrected_claim(desk, 20)
    as_it_was = desk.shown(id)
    _ = desk.ann.send(desk.correction(id, [heating_element, cup_tray]))
    expect desk.ann.send(desk.correction(id, [side_panels])) fails e
      and e.message == too_many_corrections

    // Picking up a new price is a correction too.
    change_part(desk.ida, desk.machine, cup_tray, it => { it.price = 70.00 })
    expect desk.ann.send(desk.correction(id, [heating_element, cup_tray])) fails e
      and e.message == too_many_corrections
    expect desk.shown(id) == as_it_was
    expect desk.ann.send(Server.background.of_claim(id)).history.size == 21

    desk.ann.send(Server.filing.withdraw(desk.seen(id)))
    expect corrected_claim(desk, 1) == "ROS-0002"
  })
}

test "neither a refusal nor a save that changes nothing uses up a correction" {
  play(() => {
    desk = Desk.with_example()
    id = corrected_claim(desk, 19)
    expect desk.ann.send(desk.correction(id, [99])) fails e and e.message.contains("no longer on")
    _ = desk.ann.send(desk.correction(id, [heating_element, side_panels]))
    expect desk.ann.send(desk.correction(id, [cup_tray])).replaced == [cup_tray]
  })
}

test "unticking a part and ticking it again changes nothing" with test_tabs {
  play(() => {
    desk = Desk.with_example()
    id = corrected_claim(desk, 20)
    as_it_was = desk.shown(id)
    tab = desk.ann.open_tab("/claims/{id}/correct")
    tab.click("Heating element (4110)")
    tab.click("Save correction")
    expect tab.is_visible(too_many_corrections)
    tab.click("Heating element (4110)")
    tab.click("Save correction")
    expect tab.address() == "/claims/{id}" and desk.shown(id) == as_it_was
  })
}

// ## Adjustments

const too_late = "A dealer has 90 days to adjust a claim after it, or its latest adjustment, is settled. Those have passed."

const too_many_adjustments =
  "A dealer can open up to 3 adjustments for one claim, counting withdrawn ones."

test "a dealer can adjust through the 90th UTC day after the latest settling" {
  play(() => {
    var desk = Desk.with_refused_element()
    appeal = opening([heating_element])
    desk.move_to("2027-05-30T23:59:00Z")
    if each(true, false) {
      // A withdrawn one moves no deadline.
      desk.ann.send(Server.filing.withdraw(desk.seen(desk.ann.send(appeal))))
    }

    desk.move_to("2027-05-31T00:00:00Z")
    expect desk.ann.send(appeal) fails e and e.message == too_late
    id = desk.ida.send(opening([safety_thermostat]))
    desk.move_to("2027-06-02T12:00:00Z")
    desk.settle(id)

    desk.move_to("2027-08-31T23:59:00Z")
    desk.ann.send(Server.filing.withdraw(desk.seen(desk.ann.send(appeal))))
    desk.move_to("2027-09-01T00:00:00Z")
    expect desk.ann.send(appeal) fails e and e.message == too_late
  })
}

test "a dealer's 90 days keep running while an assessor's adjustment is open" {
  play(() => {
    var desk = Desk.with_refused_element()
    id = desk.ida.send(opening([safety_thermostat]))
    desk.move_to("2027-05-31T00:00:00Z")
    desk.ida.send(Server.filing.withdraw(desk.seen(id)))
    expect desk.ann.send(opening([heating_element])) fails e and e.message == too_late
  })
}

test "a dealer gets three adjustments for each claim, and an assessor any number" {
  play(() => {
    (desk, appeal) = (Desk.with_refused_element(), opening([heating_element]))
    for number in 1..=3 {
      expect desk.ann.send(appeal) == "ROS-0001-A{number}"
      desk.ann.send(Server.filing.withdraw(desk.seen("ROS-0001-A{number}")))
    }

    for number in 4..=11 {
      expect desk.ann.send(appeal) fails e and e.message == too_many_adjustments
      expect desk.ida.send(appeal) == "ROS-0001-A{number}"
      _ = desk.decide("ROS-0001-A{number}", refused: [heating_element])
    }

    expect desk.send(desk.ann, [cup_tray], "B") == "ROS-0002"
    desk.settle("ROS-0002")

    // An assessor's don't use up the dealer's.
    for opener in [copy desk.ida, copy desk.ann, copy desk.ida, copy desk.ann, copy desk.ann] {
      _ = desk.decide(opener.send(opening([cup_tray], "ROS-0002")), refused: [cup_tray])
    }

    expect desk.ann.send(opening([cup_tray], "ROS-0002")) fails e
      and e.message == too_many_adjustments
  })
}

test "adjustments aren't among a day's 200 claims" {
  set_time_limit(2m)
  play(() => {
    (desk, appeal) = (Desk.with_refused_element(), opening([heating_element]))
    desk.ann.send(Server.filing.withdraw(desk.seen(desk.ann.send(appeal))))
    send_many(desk, desk.ann, "ANN", 198)
    expect desk.send(desk.ann, [cup_tray], "LAST") == "ROS-0200"
    expect desk.ann.send(appeal) == "ROS-0001-A2"
  })
}
