// Adjustments, through the page.
import test_tabs { BrowserTab, css }
import server/scenarios { becomes_true }
import ./adjusting { refused_element }
import ./claims { totals }
import ./desk { Desk, opening }
import ./example_machine { heating_element, safety_thermostat }
import ./main { play, rows }
import ./filing

with scenarios, test_tabs

test "an appeal's statement has its reason, its rulings, and the steps that are gained or were paid" {
  play(() => {
    desk = refused_element()
    desk.settle(desk.ann.send(opening([heating_element])))
    tab = desk.ann.open_tab("/claims/ROS-0001-A1")
    expect tab.texts(css("h1")) == ["Adjustment ROS-0001-A1 Settled"]
    expect tab.texts(css(".adjusts dd")) == ["ROS-0001", "The dealer", "Please look again."]
    expect rows(tab, "Parts adjusted")
      == ["Heating element 4110 Was refused: Limescale | Refused | Approved | €126.50"]
    expect rows(tab, "Labor") == [
      "Cup tray (4010) | Already paid | 3 min",
      "Side panels (4020) | Already paid | 8 min",
      "Boiler drain plug (4090) | Gained | 25 min",
      "Boiler insulation (4100) | Already paid | 12 min",
      "Heating element (4110) | Gained | 35 min",
    ]
    expect totals(tab) == "Parts | €126.50 | Labor 60 min at €50.00/h | €50.00 | Payable | €176.50"
    expect tab.texts(css(".history p"))
      == ["Ann opened the adjustment", "Ida approved Heating element (4110)", "Ida settled it"]
    expect desk.bo.open_tab("/claims/ROS-0001-A1").is_visible("There's no such claim.")
  })
}

test "an assessor takes a part back, while the dealer watches" {
  play(() => {
    desk = Desk.with_settled([heating_element, safety_thermostat])
    address = "/claims/{desk.ida.send(opening([heating_element]))}"
    (office, shop) = (desk.ida.open_tab(address), desk.ann.open_tab(address))
    expect totals(shop)
      == "Parts | -€126.50 | Labor -60 min at €50.00/h | -€50.00 | Estimate | -€176.50"
    expect office.is_visible("Withdraw") and office.is_disabled("Settle adjustment")
    expect not shop.is_visible("Withdraw") and not shop.is_visible("Approve Heating element (4110)")

    office.click("Approve Heating element (4110)")
    expect rows(office, "Parts adjusted")[0].ends_with("already paid €126.50")
    expect totals(office).ends_with("Provisional | €0.00") and not office.is_visible("Withdraw")
    office.click("Refuse Heating element (4110)")
    office.click("Normal wear")
    office.click("Refuse part")
    office.click("Settle adjustment")
    expect office.is_visible("Settle ROS-0001-A1 for -€176.50?")
    office.click("Settle")

    expect becomes_true(15s, () => shop.is_visible("Settled"))
    expect rows(shop, "Parts adjusted")
      == ["Heating element 4110 Normal wear | Approved | Refused | -€126.50"]
    expect rows(shop, "Labor") == [
      "Cup tray (4010) | Already paid | 3 min",
      "Side panels (4020) | Already paid | 8 min",
      "Boiler drain plug (4090) | Taken back | -25 min",
      "Boiler insulation (4100) | Already paid | 12 min",
      "Heating element (4110) | Taken back | -35 min",
    ]
  })
}

test "a dealer can withdraw their adjustment, but not correct it" {
  play(() => {
    desk = Desk.with_settled([heating_element])
    tab = desk.ann.open_tab("/claims/{desk.ann.send(opening([safety_thermostat]))}")
    expect rows(tab, "Parts adjusted")
      == ["Safety thermostat 4120 | Not claimed | No ruling | €21.30"]
    expect not tab.is_visible("Correct")
    tab.click("Withdraw")
    tab.click("Withdraw it")
    expect totals(tab).ends_with("Withdrawn, not paid | €29.63") and not tab.is_visible("Withdraw")
  })
}

test "a claim's page keeps its statement, and adds its adjustments and what's been paid in all" {
  play(() => {
    desk = refused_element()
    tab = desk.ann.open_tab("/claims/ROS-0001")
    statement = (rows(tab, "Parts replaced"), rows(tab, "Labor"), totals(tab))
    expect tab.texts(css(".paid-in-all")) == ["This visit has been paid €135.27 in all."]

    desk.settle(desk.ann.send(opening([heating_element])))
    desk.ida.send(Server.filing.withdraw(desk.seen(desk.ida.send(opening([heating_element])))))
    _ = desk.ida.send(opening([heating_element]))
    tab.reload()
    expect (rows(tab, "Parts replaced"), rows(tab, "Labor"), totals(tab)) == statement
    expect tab.texts(css(".adjustments li")) == [
      "ROS-0001-A1 Settled €176.50",
      "ROS-0001-A2 Withdrawn €0.00",
      "ROS-0001-A3 Waiting -€176.50",
    ]
    expect tab.texts(css(".paid-in-all")) == ["This visit has been paid €311.77 in all."]

    tab.click("ROS-0001-A1")
    expect tab.address() == "/claims/ROS-0001-A1" and tab.count(css(".adjustments")) == 0
    tab.visit("/claims/{desk.send(desk.ann, [heating_element], "B")}")
    expect tab.count(css(".adjustments")) == 0
  })
}
