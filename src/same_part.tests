// A part that's removed from its list and added back.
import random
import test_tabs
import server/scenarios { kill, start }
import ../share/machine { Model }
import ../share/parts { PartDetails, PartId }
import ../share/visit { Visit }
import ./desk { Desk, opening }
import ./earlier_releases { play_after }
import ./example_machine {
  heating_element, level_probe, pump_motor, rotary_pump, safety_thermostat, steam_valve, steam_wand,
}
import ./filing
import ./machines { change_part, put_on, take_off }
import ./main { play }
import ./pages { beside, offered, totals }
import ./saved_claim { day, sample_visit }
import ./adjusting

with scenarios, test_tabs

fn send_next_day(desk: Desk, replaced: List<PartId>, serial: Str = "A-100") -> Text {
  desk.ann.send(Server.filing.send(Visit {
    ..sample_visit(desk.machine, replaced, serial),
    visited_on: day("2027-02-26"),
  }))
}

fn add_back(desk: Desk, id: PartId) -> PartId {
  put_on(desk.ida, desk.machine, take_off(desk.ida, desk.machine, id))
}

fn renumber(desk: Desk, id: PartId, number: Str) {
  change_part(desk.ida, desk.machine, id, it => { it.number = number })
}

test "a paid part that's added back isn't offered or accepted, and a new claim takes the list's" {
  play(() => {
    desk = Desk.with_settled([heating_element])
    was = take_off(desk.ida, desk.machine, heating_element)
    element = put_on(desk.ida, desk.machine, PartDetails {
      ..was,
      name: "Element",
      price: 150.00,
      minutes: 40,
    })

    expect offered(desk, "4110").is_empty()
    for id in [element, heating_element] {
      expect desk.ann.send(opening([id])) fails e and e.kind is :invalid
    }

    expect desk.paid_in_all() == 195.67
    later = send_next_day(desk, [element])
    expect desk.amounts(later) == "88, 150.00, 73.33, 223.33"
    expect beside(desk, later) == ["ROS-0001 on Feb 25, 2027 Also claims Element (4110)"]
    expect beside(desk, "ROS-0001")
      == ["ROS-0002 on Feb 26, 2027 Also claims Heating element (4110)"]
  })
}

fn add_forgotten_pump(desk: Desk) {
  expect desk.amounts("ROS-0001") == "35, 189.00, 29.17, 218.17"
  tab = desk.ann.open_tab("/claims/ROS-0001/adjust")
  tab.type("Reason", "I forgot it.")
  tab.click("Rotary pump (4150)")
  expect totals(tab).ends_with("Difference | €147.33")
  tab.click("Open adjustment")
  expect desk.decide("ROS-0001-A1") == "16, 134.00, 13.33, 147.33" and desk.paid_in_all() == 365.50
}

test "a shared step that's added back is paid once" {
  play(() => {
    desk = Desk.with_settled([pump_motor])
    pump = take_off(desk.ida, desk.machine, rotary_pump)
    _ = put_on(desk.ida, desk.machine, PartDetails { ..pump, behind: [add_back(desk, pump_motor)] })
    add_forgotten_pump(desk)
  })
}

test "a refused part that's added back is offered once, at its saved price" {
  play(() => {
    desk = Desk.with_settled([], refused: [steam_wand])
    change_part(desk.ida, desk.machine, steam_valve, it => { it.behind = [] })
    was = take_off(desk.ida, desk.machine, steam_wand)
    _ = put_on(desk.ida, desk.machine, PartDetails { ..was, price: 80.00, minutes: 9 })
    expect offered(desk, "4170") == ["Refused", "Steam wand 4170"]
    tab = desk.ann.open_tab("/claims/ROS-0001/adjust")
    tab.type("Reason", "It was cracked.")
    tab.click("Steam wand (4170)")
    expect totals(tab).starts_with("Parts | €72.00")
    tab.click("Open adjustment")
    expect desk.decide("ROS-0001-A1") == "6, 72.00, 5.00, 77.00"
  })
}

test "a part that's added back is still the same once its number is edited" {
  play(() => {
    desk = Desk.with_settled([heating_element])
    element = add_back(desk, add_back(desk, heating_element))
    for number in ["4111", "4112"] { renumber(desk, element, number) }
    kill()
    start([])
    expect offered(desk, "411").is_empty()
    later = send_next_day(desk, [element])
    _ = take_off(desk.ida, desk.machine, element)
    expect beside(desk, later) == ["ROS-0001 on Feb 25, 2027 Also claims Heating element (4112)"]
  })
}

test "a listed part that's given a removed one's number is still itself" {
  play(() => {
    desk = Desk.with_settled([heating_element])
    _ = take_off(desk.ida, desk.machine, heating_element)
    renumber(desk, safety_thermostat, "4110")
    expect offered(desk, "4110") == ["Not claimed", "Safety thermostat 4110"]
    expect desk.decide(desk.ann.send(opening([safety_thermostat]))) == "10, 21.30, 8.33, 29.63"
  })
}

test "a new part that takes a listed one's old number is another part" {
  play(() => {
    desk = Desk.with_settled([heating_element])
    renumber(desk, heating_element, "4111")
    valve = put_on(desk.ida, desk.machine, numbered("4110"))

    if each(true, false) { _ = take_off(desk.ida, desk.machine, heating_element) }
    expect offered(desk, "411") == ["Not claimed", "Valve 4110"]
    expect desk.decide(desk.ann.send(opening([valve]))) == "6, 10.00, 5.00, 15.00"
  })
}

test "a waiting claim keeps its part's price, until the one that was added back is ticked" {
  play(() => {
    desk = Desk.with_example()
    id = desk.send(desk.ann, [heating_element])
    was = take_off(desk.ida, desk.machine, heating_element)
    _ = put_on(desk.ida, desk.machine, PartDetails { ..was, price: 150.00, minutes: 40 })
    expect desk.amounts(id) == "83, 126.50, 69.17, 195.67"

    tab = desk.ann.open_tab("/claims/{id}/correct")
    expect tab.is_visible("A ticked part is no longer on this machine's list.")
    expect not tab.is_checked("Heating element (4110)")
    for label in ["Untick it", "Heating element (4110)"] { tab.click(label) }
    tab.reload()
    tab.click("Save correction")
    expect desk.amounts(id) == "88, 150.00, 73.33, 223.33"
  })
}

test "a wrong price is got round by refusing the part, and listing it under another number" {
  play(() => {
    desk = Desk.with_example()
    change_part(desk.ida, desk.machine, level_probe, it => { it.price = 167.50 })
    expect desk.decide(desk.send(desk.ann, [level_probe]), refused: [level_probe])
      == "0, 0.00, 0.00, 0.00"
    was = take_off(desk.ida, desk.machine, level_probe)
    probe = put_on(desk.ida, desk.machine, PartDetails { ..was, number: "4131", price: 16.75 })
    expect desk.decide(desk.ann.send(opening([probe]))) == "10, 16.75, 8.33, 25.08"
  })
}

// ## Any edits of the list

// There are few numbers, so that edits often meet.
type Number = a | b | c

// `paid_as` is the number that the visit shows for it, if the visit has been paid for it.
data PlainPart { id: PartId, number: Number, paid_as: Number? }

// Returns the list after some edits, when a visit has been paid for the two parts that it had.
fn after_edits(desk: Desk, edit rng: random.Rng) -> List<PlainPart> {
  var listed: List<PlainPart> = [
    PlainPart { id: 1, number: :a, paid_as: :a },
    PlainPart { id: 2, number: :b, paid_as: :b },
  ]

  for _ in 0..=rng.below(10) {
    (number, at) = (Number.all[rng.below(3)], rng.below(listed.size + 1))
    if listed.find_where(it => it.number == number) is some(holder) {
      _ = take_off(desk.ida, desk.machine, listed.remove(holder).id)
    } else if at < listed.size and rng.below(2) == 0 {
      renumber(desk, listed[at].id, number.name)
      listed[at].number = number
    } else {
      is_back = number is not :c and listed.all(it => it.paid_as != number)
      id = put_on(desk.ida, desk.machine, numbered(number.name.upper_ascii()))
      listed.push(PlainPart { id, number, paid_as: if is_back { number } else { none } })
    }
  }

  listed
}

// Each comes to €15.00.
fn numbered(number: Str) -> PartDetails {
  PartDetails { number, name: "Valve", price: 10.00, minutes: 6 }
}

fn expect_each_paid_once(desk: Desk, serial: Str, edit rng: random.Rng) {
  first = ["a", "b"].map(number => put_on(desk.ida, desk.machine, numbered(number)))
  id = desk.send(desk.ann, first, serial)
  desk.settle(id)
  listed = after_edits(desk, edit rng)
  for paid in listed.filter(it => it.paid_as is not none) {
    expect desk.ann.send(opening([paid.id], id)) fails e and e.kind is :invalid
  }

  unpaid = listed.filter(it => it.paid_as is none).map(it => it.id)
  expect desk.ann.send(Server.adjusting.choices(id)).steps.map(it => it.id) == first + unpaid
  if not unpaid.is_empty() { desk.settle(desk.ann.send(opening(unpaid, id))) }
  expect desk.paid_in_all(id).units == 1_500 * (2 + unpaid.size)
}

// A scene is slow to start, so each tries many machines.
test "however the list is edited, a visit can be paid for each part just once" (seed: u64) {
  set_time_limit(5m)
  play(() => {
    var desk = Desk(), rng = random.new(seed)
    for n in 0..20 {
      desk.machine = desk.ida.send(Server.machines.add(Model { name: "Model {n}" }))
      expect_each_paid_once(desk, "A-{n}", edit rng)
    }
  })
}

// ## What the third release saved

test "a step that the third release added back is paid once" {
  play_after(:third, desk => add_forgotten_pump(desk))
}

test "a part that the third release removed is the same when it's added back" {
  play_after(:third, desk => {
    board = put_on(desk.ida, desk.machine, numbered(" 4200"))

    expect offered(desk, "4200", "ROS-0006").is_empty()
    expect beside(desk, send_next_day(desk, [board], "F-600"))
      == ["ROS-0006 on Jan 5, 2027 Also claims Valve ( 4200)"]
  })
}
