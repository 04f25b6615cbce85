// What the first release saved, which earlier_releases.tests describes.
import test_tabs { css }
import server/scenarios { kill, start }
import ../share/machine { Model }
import ../share/parts { generated_list, is_reached, Part, part }
import ./background
import ./earlier_releases { play_after }
import ./example_machine { cup_tray, heating_element, side_panels }
import ./machines { change_part, saved_part }
import ./pages { rows, totals }
import ./filing

const tip = 20

test "a part that names a step twice pays the same, and is mended by a copy or an edit"
    with scenarios, test_tabs {
  play_after(:first, desk => {
    expect desk.shown(desk.send(desk.ann, [tip])).statement.payment.total == 13.83
    change_part(desk.ida, desk.machine, cup_tray, it => { it.price = 20.00 })
    expect saved_part(desk.ida, desk.machine, tip).details.behind
      == [cup_tray, side_panels, cup_tray]

    brera = desk.ida.send(Server.machines.add(Model { name: "Brera" }, desk.machine))
    expect saved_part(desk.ida, brera, tip) == part(tip, "Tip", 3.00, 2, [cup_tray, side_panels])

    tab = desk.ida.open_tab("/machines/{desk.machine}")
    tab.click("Edit Tip (P-20)")
    tab.type("Price (€)", "4")
    tab.click("Save")
    expect saved_part(desk.ida, desk.machine, tip)
      == part(tip, "Tip", 4.00, 2, [cup_tray, side_panels])
  })
}

test "a claim with too many corrections can be saved unchanged, withdrawn or settled"
    with scenarios {
  play_after(:first, desk => {
    id = "ROS-0003"
    _ = desk.ann.send(desk.correction(id, [tip]))
    expect desk.ann.send(desk.correction(id, [cup_tray])) fails e and e.message.contains("20 times")
    expect desk.ann.send(Server.background.of_claim(id)).history.size == 23
    if each(true, false) {
      desk.settle(id)
    } else {
      desk.ann.send(Server.filing.withdraw(desk.seen(id)))
    }

    expect not desk.shown(id).status.is_open and desk.shown(id).statement.payment.total == 13.83
  })
}

test "a claim pays the same everywhere after a restart, whichever release settled it"
    with scenarios, test_tabs {
  play_after(:first, desk => {
    desk.settle(desk.send(desk.ann, [heating_element]))
    for _ in 0..2 {
      tab = desk.ann.open_tab("/?shelf=settled&sort=id")
      expect tab.texts(css("tbody tr > :last-child")) == ["€195.67", "€135.27", "€195.67"]
      for (id, month, settled_on, shown_day) in [
        ("ROS-0001", "2027-01", "2027-01-09", "Jan 9, 2027"),
        ("ROS-0004", "2027-03", "2027-03-01", "Mar 1, 2027"),
      ] {
        tab.visit("/claims/{id}")
        expect totals(tab)
          == "Parts | €126.50 | Labor 83 min at €50.00/h | €69.17 | Payable | €195.67"
        tab.visit("/payments?month={month}")
        expect rows(tab, "Rossi")[0]
          == "{id} | Bar Roma | {shown_day} | 83 min | €126.50 | €69.17 | €195.67"
        expect desk.ann.get("/payments/{month}/csv").body.lines()[1]
          == "Rossi,{id},Bar Roma,{settled_on},83,126.50,69.17,195.67"
      }

      expect desk.shown("ROS-0002").statement.payment
        == Amounts { minutes: 71, for_parts: 76.10, for_labor: 59.17, total: 135.27 }
      expect desk.ann.send(Server.background.of_claim("ROS-0001")).history
          .map(it => "{it.at} {it.text}")
        == [
          "2027-01-09T04:34:38.848Z Rita sent the claim",
          "2027-01-09T04:34:38.853Z Admin approved Heating element (4110)",
          "2027-01-09T04:34:38.856Z Admin settled it",
        ]
      tab.close()
      kill()
      start([])
    }
  })
}

// This says what the first release paid, so it stays as it is when the sums in share/ change.
test "an old claim's amounts match a slow model" (shape: List<(u8, u8)>, ticks: u16, cents: u16) {
  (steps, rate) = (generated_list(shape), Int(cents) + 1)
  approved = steps.map(it => it.id).filter(id => (ticks >> id) & 1 == 1)
  terms = Terms { model: Model { name: "Aurora" }, steps, hourly_rate: Euros.units(rate) }
  paid = first_amounts(terms, Set.of(approved))
  needed = steps.filter(step => approved.any(id => is_reached(steps, id, step.id)))
  expect paid.minutes == needed.sum(step => step.details.minutes)
  expect paid.for_parts == steps.filter(it => approved.has(it.id)).sum(it => it.details.price)
  expect -30 < paid.for_labor.units * 60 - rate * paid.minutes <= 30
  expect paid.total == paid.for_parts + paid.for_labor
}

test "half a cent of an old claim's labor went to the dealer" {
  (rate, labor): (Euros, Euros) = each((50.30, 7.55), (50.29, 7.54))
  steps: List<Part> = [part(1, "Wand", 52.00, 9, [])]
  terms = Terms { model: Model { name: "Aurora" }, steps, hourly_rate: rate }
  expect first_amounts(terms, Set.of([1])).for_labor == labor
}
