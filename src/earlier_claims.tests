// The same appeal, of a claim that each release settled.
import test_tabs
import server/scenarios { kill, start }
import ./desk { Desk, opening }
import ./earlier_releases { play_after }
import ./example_machine { group_solenoid, heating_element, safety_thermostat }
import ./main { play }
import ./pages { payees, rows, totals }

with scenarios, test_tabs

// The claim was settled in `month` without the element, and Rossi was paid `paid` for that month.
fn appeal_in_april(given: Desk, claim_id: Str, month: Str, paid: Str) {
  var desk = copy given
  as_it_was = desk.shown(claim_id)
  desk.move_to("2027-04-02T10:00:00Z")
  id = desk.ann.send(opening([heating_element], claim_id))
  expect id == "{claim_id}-A1" and desk.decide(id) == "60, 126.50, 50.00, 176.50"
  for _ in 0..2 {
    tab = desk.ann.open_tab("/claims/{id}")
    expect totals(tab) == "Parts | €126.50 | Labor 60 min at €50.00/h | €50.00 | Payable | €176.50"
    expect rows(tab, "Labor").map(row => row.contains("Gained"))
      == [false, false, true, false, true]
    tab.click(claim_id)
    expect totals(tab) == "Parts | €76.10 | Labor 71 min at €50.00/h | €59.17 | Payable | €135.27"
    expect desk.shown(claim_id) == as_it_was and desk.paid_in_all(claim_id) == 311.77
    expect payees(desk.ann, month) == ["Rossi {paid}"]
    expect payees(desk.ann, "2027-04") == ["Rossi €176.50"]
    kill()
    start([])
  }
}

test "an appeal is paid in its own month, and leaves the claim's as it was" {
  play(() => {
    desk = Desk.with_refused_element()
    appeal_in_april(desk, "ROS-0001", "2027-03", "€135.27")
  })
}

test "it's the same for a claim that the first release settled" {
  play_after(:first, desk => appeal_in_april(desk, "ROS-0002", "2027-01", "€330.94"))
}

test "it's the same for a claim that the second release settled" {
  play_after(:second, desk => appeal_in_april(desk, "ROS-0002", "2027-01", "€330.94"))
}
