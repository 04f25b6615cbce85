// Visits that the third release saved with one part twice, which earlier_releases.tests describes.
import test_tabs
import server/scenarios
import ./assessing
import ./desk { opening }
import ./earlier_releases { play_after }
import ./example_machine { heating_element, steam_wand }
import ./filing
import ./pages { offered }

with scenarios, test_tabs

const motor_twice = "Pump motor (4140) was removed and added back, so this would pay for it twice."

test "an adjustment that the third release opened can't pay a step twice, and can be opened again" {
  play_after(:third, desk => {
    id = "ROS-0002-A1"
    pump = desk.shown(id).visit.replaced[0]
    expect desk.rule(id, pump, :approved) fails e and e.message.starts_with(motor_twice)
    expect desk.ida.send(Server.assessing.approve_rest(desk.seen(id))) fails e
      and e.message.starts_with(motor_twice)
    desk.ann.send(Server.filing.withdraw(desk.seen(id)))
    expect desk.decide(desk.ann.send(opening([pump], "ROS-0002"))) == "16, 134.00, 13.33, 147.33"
  })
}

test "nor can one that it approved, or an appeal of that" {
  play_after(:third, desk => {
    id = "ROS-0003-A1"
    pump = desk.shown(id).visit.replaced[0]
    expect desk.ida.send(Server.assessing.settle(desk.seen(id))) fails e
      and e.message.starts_with(motor_twice)
    expect desk.decide(id, refused: [pump]) == "0, 0.00, 0.00, 0.00"
    expect desk.ann.send(opening([pump], "ROS-0003")) fails e and e.message.starts_with(motor_twice)
  })
}

test "a second element that the third release refused isn't offered or accepted" {
  play_after(:third, desk => {
    second = desk.shown("ROS-0005-A1").visit.replaced
    expect offered(desk, "4110", "ROS-0005").is_empty()
    for person in [copy desk.ann, copy desk.ida] {
      expect person.send(opening(second, "ROS-0005")) fails e and e.message.contains("twice")
    }
  })
}

test "a visit that the third release paid twice keeps that, until an assessor takes it back" {
  play_after(:third, desk => {
    id = "ROS-0004"
    expect desk.paid_in_all(id) == 351.33
    expect desk.decide(desk.ann.send(opening([steam_wand], id))) == "6, 72.00, 5.00, 77.00"
    (taken, kept) = each((heating_element, 22), (22, heating_element))
    expect desk.decide(desk.ida.send(opening([taken, kept], id)), refused: [taken])
      == "-35, -126.50, -29.16, -155.66"
    expect desk.paid_in_all(id) == 272.67 and offered(desk, "4110", id).is_empty()
  })
}
