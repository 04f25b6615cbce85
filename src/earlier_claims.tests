// The same appeal, of a claim that each release settled. test/second_release was written by the
// last release without adjustments, so never make it again with a later build. It has the same
// ROS-0001 and ROS-0002 as test/first_release, with their amounts saved.
import test_tabs
import server/scenarios { kill, start }
import ./desk { Desk, opening }
import ./example_machine { group_solenoid, heating_element, safety_thermostat }
import ./first_release { play_on_files, play_on_old_data }
import ./main { play }
import ./pages { payees, rows, totals }

with scenarios, test_tabs

const first_file: [u8] = embed "../test/second_release/state.0"
const second_file: [u8] = embed "../test/second_release/state.1"
const end_file: [u8] = embed "../test/second_release/state.end"

// The claim was settled in `month` without the element, and Rossi was paid `paid` for that month.
fn appeal_in_april(given: Desk, claim_id: Str, month: Str, paid: Str) {
  var desk = copy given
  as_it_was = desk.shown(claim_id)
  desk.move_to("2027-04-02T10:00:00Z")
  id = desk.ann.send(opening([heating_element], claim_id))
  expect id == "{claim_id}-A1" and desk.decide(id) == "60, 126.50, 50.00, 176.50"
  for _ in 0..2 {
    tab = desk.ann.open_tab("/claims/{id}")
    expect totals(tab) == "Parts | €126.50 | Labor 60 min at €50.00/h | €50.00 | Payable | €176.50"
    expect rows(tab, "Labor").map(row => row.contains("Gained"))
      == [false, false, true, false, true]
    tab.click(claim_id)
    expect totals(tab) == "Parts | €76.10 | Labor 71 min at €50.00/h | €59.17 | Payable | €135.27"
    expect desk.shown(claim_id) == as_it_was and desk.paid_in_all(claim_id) == 311.77
    expect payees(desk.ann, month) == ["Rossi {paid}"]
    expect payees(desk.ann, "2027-04") == ["Rossi €176.50"]
    kill()
    start([])
  }
}

test "an appeal is paid in its own month, and leaves the claim's as it was" {
  play(() => {
    desk = Desk.with_refused_element()
    appeal_in_april(desk, "ROS-0001", "2027-03", "€135.27")
  })
}

test "it's the same for a claim that the first release settled" {
  play_on_old_data(desk => appeal_in_april(desk, "ROS-0002", "2027-01", "€330.94"))
}

test "it's the same for a claim that the second release settled" {
  play_on_files(first_file, second_file, end_file, desk => {
    appeal_in_april(desk, "ROS-0002", "2027-01", "€330.94")
  })
}
