import test_tabs { css }
import server/scenarios
import ../share/parts { cover, element, probe, pump, wand }
import ../share/visit { Visit }
import ./desk { Desk, limescale, opening }
import ./example_machine { heating_element, pressure_switch, safety_thermostat }
import ./filing
import ./main { play }
import ./pages { beside }
import ./saved_claim { day, sample_visit }

with scenarios, test_tabs

test "the history has each change and who made it, and nothing for a change to nothing" {
  play(() => {
    desk = Desk()
    id = desk.send(desk.ann, [element])
    for _ in 0..2 { _ = desk.ann.send(desk.correction(id, [element, probe])) }
    desk.rule(id, element, :approved)
    for _ in 0..2 { desk.rule(id, element, limescale) }
    desk.settle(id)
    expect desk.ann.open_tab("/claims/{id}").texts(css(".history p")) == [
      "Ann sent the claim",
      "Ann corrected it",
      "Ida approved Element (P-3)",
      "Ida refused Element (P-3): Limescale",
      "Ida approved Probe (P-4)",
      "Ida settled it",
    ]
  })
}

test "an assessor sees every claim on the same machine, and a dealer only their own" {
  play(() => {
    desk = Desk()
    id = desk.send(desk.ann, [element, probe])
    _ = desk.send(desk.bo, [cover, probe, wand], "a100")
    _ = desk.send(desk.ann, [probe], "A-200")
    _ = desk.ann.send(Server.filing.send(Visit {
      ..sample_visit(desk.machine, [pump]),
      visited_on: day("2026-12-01"),
    }))

    (own, bergs) = ("ROS-0003 on Dec 1, 2026", "BER-0001 on Feb 25, 2027 Also claims Probe (P-4)")
    expect desk.ida.open_tab("/claims/{id}").texts(css(".other-claims div")) == [own, bergs]
    expect desk.ann.open_tab("/claims/{id}").texts(css(".other-claims div")) == [own]
  })
}

test "two dealers can be paid for one visit, and only the assessor is shown that" {
  play(() => {
    desk = Desk.with_example()
    (rossis, bergs) =
      (desk.send(desk.ann, [heating_element]), desk.send(desk.bo, [heating_element]))
    expect desk.decide(rossis).ends_with(" 195.67") and desk.decide(bergs).ends_with(" 226.10")
    expect beside(desk, rossis) == ["BER-0001 on Feb 25, 2027 Also claims Heating element (4110)"]
    expect not desk.ann.open_tab("/claims/{rossis}").is_visible("Same serial number")
  })
}

test "a forgotten part is added by an adjustment, and then counts as replaced on that visit" {
  play(() => {
    desk = Desk.with_settled([heating_element])
    expect desk.send(desk.ann, [safety_thermostat]) fails e
      and e.message
        == "That visit is already on ROS-0001. It's settled, so to add a part or appeal a refusal, adjust ROS-0001 from its page."
    later = desk.ann.send(Server.filing.send(Visit {
      ..sample_visit(desk.machine, [safety_thermostat, pressure_switch]),
      visited_on: day("2027-02-28"),
    }))

    desk.ann.send(Server.filing.withdraw(desk.seen(desk.ann.send(opening([pressure_switch])))))
    id = desk.ann.send(opening([safety_thermostat]))
    thermostat = "Also claims Safety thermostat (4120)"
    expect beside(desk, later) == ["ROS-0001 on Feb 25, 2027"]
    expect beside(desk, id) == ["ROS-0002 on Feb 28, 2027 {thermostat}"]

    expect desk.decide(id) == "10, 21.30, 8.33, 29.63" and desk.paid_in_all() == 225.30
    _ = desk.ann.send(opening([pressure_switch]))
    expect beside(desk, later) == ["ROS-0001 on Feb 25, 2027 {thermostat}"]
    expect beside(desk, "ROS-0001") == ["ROS-0002 on Feb 28, 2027 {thermostat}"]
  })
}

test "of a machine's many claims, the nearest visits are listed, with a link to the rest" {
  set_time_limit(2m)
  play(() => {
    desk = Desk()
    for date in 1..=24 {
      visited_on = day("2027-01-{date.zero_pad(2)}")
      _ = desk.ann.send(Server.filing.send(Visit {
        ..sample_visit(desk.machine, [wand]),
        visited_on,
      }))
    }

    tab = desk.ida.open_tab("/claims/ROS-0012")
    expect tab.texts(css(".other-claims a"))
      == List.filled_by(21, at => "ROS-{(at + 2).zero_pad(4)}").filter(id => id != "ROS-0012")
    tab.click("And 3 more")
    expect tab.count(css(".row-link")) == 24
  })
}

test "a visit is covered through the anniversary, and flagged from the next day" {
  play(() => {
    desk = Desk()
    var warnings = List<Text>()
    for installed in ["2025-02-25", "2025-02-24"] {
      entered = Visit {
        ..sample_visit(desk.machine, [wand], installed),
        installed_on: day(installed),
      }

      id = desk.ann.send(Server.filing.send(entered))
      warnings += desk.ida.open_tab("/claims/{id}").texts(css(".alert"))
    }

    expect warnings == ["The 24-month warranty ended on Feb 24, 2027, before this visit."]
  })
}

test "a warranty that began on February 29 ends on February 28" {
  play(() => {
    desk = Desk.with_example()
    warnings = ["2026-02-28", "2026-03-01"].map(visited => {
      id = desk.send_dated(desk.ann, "2024-02-29", visited)
      desk.ann.open_tab("/claims/{id}").texts(css(".alert"))
    })

    expect warnings == [[], ["The 24-month warranty ended on Feb 28, 2026, before this visit."]]
  })
}
