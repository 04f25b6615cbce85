// Adjustments, through the page.
import calls { Seen }
import test_tabs { BrowserTab, css }
import server/scenarios { becomes_true }
import ./account { signed_in }
import ./desk { Desk, opening }
import ./example_machine { heating_element, pressure_switch, safety_thermostat }
import ./machines { take_off }
import ./main { play }
import ./pages { rows, ticks, totals }
import ./filing
import ./people { invited }

with scenarios, test_tabs

test "an appeal's statement has its reason, its rulings, and the steps that are gained or were paid" {
  play(() => {
    desk = Desk.with_refused_element()
    desk.settle(desk.ann.send(opening([heating_element])))
    tab = desk.ann.open_tab("/claims/ROS-0001-A1")
    expect tab.texts(css("h1")) == ["Adjustment ROS-0001-A1 Settled"]
    expect tab.texts(css(".adjusts dd")) == ["ROS-0001", "The dealer", "Please look again."]
    expect rows(tab, "Parts adjusted")
      == ["Heating element 4110 Was refused: Limescale | Refused | Approved | €126.50"]
    expect rows(tab, "Labor") == [
      "Cup tray (4010) | Already paid | 3 min",
      "Side panels (4020) | Already paid | 8 min",
      "Boiler drain plug (4090) | Gained | 25 min",
      "Boiler insulation (4100) | Already paid | 12 min",
      "Heating element (4110) | Gained | 35 min",
    ]
    expect totals(tab) == "Parts | €126.50 | Labor 60 min at €50.00/h | €50.00 | Payable | €176.50"
    expect tab.texts(css(".history p"))
      == ["Ann opened the adjustment", "Ida approved Heating element (4110)", "Ida settled it"]
    expect desk.bo.open_tab("/claims/ROS-0001-A1").is_visible("There's no such claim.")
  })
}

test "an assessor takes a part back, while the dealer watches" {
  play(() => {
    desk = Desk.with_settled([heating_element, safety_thermostat])
    address = "/claims/{desk.ida.send(opening([heating_element]))}"
    (office, shop) = (desk.ida.open_tab(address), desk.ann.open_tab(address))
    expect totals(shop)
      == "Parts | -€126.50 | Labor -60 min at €50.00/h | -€50.00 | Estimate | -€176.50"
    expect office.is_visible("Withdraw") and office.is_disabled("Settle adjustment")
    expect not shop.is_visible("Withdraw") and not shop.is_visible("Approve Heating element (4110)")

    office.click("Approve Heating element (4110)")
    expect rows(office, "Parts adjusted")[0].ends_with("already paid €126.50")
    expect totals(office).ends_with("Provisional | €0.00") and not office.is_visible("Withdraw")
    office.click("Refuse Heating element (4110)")
    office.click("Normal wear")
    office.click("Refuse part")
    office.click("Settle adjustment")
    expect office.is_visible("Settle ROS-0001-A1 for -€176.50?")
    office.click("Settle")

    expect becomes_true(15s, () => shop.is_visible("Settled"))
    expect rows(shop, "Parts adjusted")
      == ["Heating element 4110 Normal wear | Approved | Refused | -€126.50"]
    expect rows(shop, "Labor") == [
      "Cup tray (4010) | Already paid | 3 min",
      "Side panels (4020) | Already paid | 8 min",
      "Boiler drain plug (4090) | Taken back | -25 min",
      "Boiler insulation (4100) | Already paid | 12 min",
      "Heating element (4110) | Taken back | -35 min",
    ]
  })
}

test "a dealer can withdraw their adjustment, but not correct it" {
  play(() => {
    desk = Desk.with_settled([heating_element])
    tab = desk.ann.open_tab("/claims/{desk.ann.send(opening([safety_thermostat]))}")
    expect rows(tab, "Parts adjusted")
      == ["Safety thermostat 4120 | Not claimed | No ruling | €21.30"]
    expect not tab.is_visible("Correct")
    tab.click("Withdraw")
    tab.click("Withdraw it")
    expect totals(tab).ends_with("Withdrawn, not paid | €29.63") and not tab.is_visible("Withdraw")
  })
}

test "a claim's page keeps its statement, and adds its adjustments and what's been paid in all" {
  play(() => {
    desk = Desk.with_refused_element()
    tab = desk.ann.open_tab("/claims/ROS-0001")
    statement = (rows(tab, "Parts replaced"), rows(tab, "Labor"), totals(tab))
    expect tab.texts(css(".paid-in-all")) == ["This visit has been paid €135.27 in all."]

    desk.settle(desk.ann.send(opening([heating_element])))
    desk.ida.send(Server.filing.withdraw(desk.seen(desk.ida.send(opening([heating_element])))))
    _ = desk.ida.send(opening([heating_element]))
    tab.reload()
    expect (rows(tab, "Parts replaced"), rows(tab, "Labor"), totals(tab)) == statement
    expect tab.texts(css(".adjustments li")) == [
      "ROS-0001-A1 Settled €176.50",
      "ROS-0001-A2 Withdrawn €0.00",
      "ROS-0001-A3 Waiting -€176.50",
    ]
    expect tab.texts(css(".paid-in-all")) == ["This visit has been paid €311.77 in all."]

    tab.click("ROS-0001-A1")
    expect tab.address() == "/claims/ROS-0001-A1" and tab.count(css(".adjustments")) == 0
    tab.visit("/claims/{desk.send(desk.ann, [heating_element], "B")}")
    expect tab.count(css(".adjustments")) == 0
  })
}

// ## Opening one

test "a dealer appeals one part and adds another, from the claim's page" {
  play(() => {
    desk = Desk.with_refused_element()
    tab = desk.ann.open_tab("/claims/ROS-0001")
    tab.click("Adjust")
    expect ticks(tab)[..4] == ["Refused", "Heating element 4110", "Not claimed", "Cup tray 4010"]
    expect tab.count(css(".ticks input")) == 18 and totals(tab).ends_with("Difference | €0.00")

    tab.type("Reason", " ")
    tab.click("Open adjustment")
    expect tab.is_visible("Give a reason, in up to 300 characters.")
    expect tab.is_visible("Tick each part to adjust.")

    tab.type("Reason", "It had burnt out.")
    tab.click("Heating element (4110)")
    tab.type("Find a part", "pressure")
    expect ticks(tab) == ["Not claimed", "Pressure switch 4190"]
    tab.click("Pressure switch (4190)")
    estimate = "Parts | €188.40 | Labor 77 min at €50.00/h | €64.16"
    expect totals(tab) == "{estimate} | Difference | €252.56"
    tab.click("Open adjustment")
    expect tab.address() == "/claims/ROS-0001-A1" and tab.is_visible("It had burnt out.")
    expect totals(tab) == "{estimate} | Estimate | €252.56"

    still_open = "ROS-0001-A1 is still open, and a claim has only one open adjustment at a time."
    tab.click("ROS-0001")
    expect tab.is_visible(still_open) and not tab.is_visible("Adjust")
    tab.visit("/claims/ROS-0001/adjust")
    expect tab.is_visible(still_open) and tab.is_disabled("Open adjustment")
  })
}

test "Enter in the search opens nothing, and a tick that the search hides still counts" {
  play(() => {
    desk = Desk.with_settled([heating_element])
    tab = desk.ann.open_tab("/claims/ROS-0001/adjust")
    tab.type("Reason", "I forgot it.")
    tab.type("Find a part", "Rotary pump 4150")
    tab.click("Rotary pump (4150)")
    tab.press_in("Find a part", "enter")
    expect desk.shown("ROS-0001-A1") fails e and e.kind is :not_found
    tab.type("Find a part", "Rotary pump (4150)")
    expect tab.is_visible("No parts were found.") and ticks(tab).is_empty()
    tab.click("Open adjustment")
    expect desk.amounts("ROS-0001-A1") == "40, 134.00, 33.33, 167.33"
  })
}

test "an assessor is offered only the parts that were ruled on" {
  play(() => {
    desk = Desk.with_settled([heating_element], refused: [safety_thermostat])
    tab = desk.ida.open_tab("/claims/ROS-0001")
    tab.click("Adjust")
    expect ticks(tab) == ["Refused", "Safety thermostat 4120", "Approved", "Heating element 4110"]
    tab.type("Reason", "I mixed them up.")
    for label in ["Safety thermostat (4120)", "Heating element (4110)"] { tab.click(label) }
    expect totals(tab)
      == "Parts | -€105.20 | Labor -50 min at €50.00/h | -€41.67 | Difference | -€146.87"
    tab.click("Open adjustment")
    expect tab.texts(css(".adjusts dd")) == ["ROS-0001", "An assessor", "I mixed them up."]
  })
}

test "someone who changed sides can't open or withdraw an adjustment of the claim that they sent" {
  play(() => {
    desk = Desk.with_settled([heating_element])
    colleagues = desk.send(invited("Al", employer: "ROS").0, [heating_element], "B-200")
    desk.settle(colleagues)
    signed_in("admin").send(Server.people.set_role(desk.ann_id, :assessor))
    (ann, jo) = (signed_in("ann"), invited("Jo", :assessor).0)

    barred = "You've acted for the dealer on this claim, so another assessor has to adjust it."
    tab = ann.open_tab("/claims/ROS-0001")
    expect tab.is_visible(barred) and not tab.is_visible("Adjust")
    tab.visit("/claims/ROS-0001/adjust")
    expect tab.is_visible(barred) and tab.is_disabled("Open adjustment")
    expect ann.send(opening([heating_element])) fails e and e.kind is :forbidden

    id = desk.ida.send(opening([heating_element]))
    tab.visit("/claims/{id}")
    expect tab.texts(css("h1")) == ["Adjustment ROS-0001-A1 Waiting"]
    expect not tab.is_visible("Withdraw")
    expect ann.send(Server.filing.withdraw(desk.seen(id))) fails e and e.kind is :forbidden
    office = jo.open_tab("/claims/{id}")
    office.click("Withdraw")
    office.click("Withdraw it")
    expect desk.shown(id).status is :withdrawn

    tab.visit("/claims/{colleagues}")
    expect tab.is_visible("Adjust")
    expect ann.send(opening([heating_element], colleagues)) == "ROS-0002-A1"
  })
}

test "a ticked part that leaves the list can be unticked" {
  play(() => {
    desk = Desk.with_refused_element()
    tab = desk.ann.open_tab("/claims/ROS-0001/adjust")
    tab.type("Reason", "It had burnt out.")
    for label in ["Pressure switch (4190)", "Heating element (4110)"] { tab.click(label) }
    _ = take_off(desk.ida, desk.machine, pressure_switch)
    expect becomes_true(15s, () => tab.is_visible("Untick it"))
    tab.click("Untick it")
    tab.click("Open adjustment")
    expect totals(tab).ends_with("Estimate | €176.50")
  })
}

test "an adjustment whose reply is lost is opened once" {
  play(() => {
    desk = Desk.with_refused_element()
    tab = desk.ann.open_tab("/claims/ROS-0001/adjust")
    tab.type("Reason", "It had burnt out.")
    tab.click("Heating element (4110)")
    tab.set_network(:lost_reply(1))
    tab.click("Open adjustment")
    expect becomes_true(30s, () => tab.address() == "/claims/ROS-0001-A1")
  })
}
