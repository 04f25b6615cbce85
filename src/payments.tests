import test_tabs { css }
import server/scenarios { TestClient, wait }
import ../share/parts { element, probe, pump, wand }
import ../share/visit { Visit }
import ./account { joined, signed_in }
import ./desk { Desk, limescale, opening }
import ./example_machine { heating_element, safety_thermostat }
import ./filing
import ./main { play }
import ./pages { payees, rows, sheet_rows }
import ./saved_claim { sample_visit }

with scenarios, test_tabs

// Two of Rossi's claims and one of Berg's are settled in March. ROS-0003 is approved but still
// open.
fn march_desk() -> Desk {
  desk = Desk()
  desk.settle(desk.send(desk.ann, [wand], "A-1"))
  desk.settle(desk.send(desk.bo, [wand], "B-1"))
  desk.rule(desk.send(desk.ann, [element, probe], "A-2"), element, limescale)
  desk.settle("ROS-0002")
  desk.rule(desk.send(desk.ann, [pump], "A-3"), pump, :approved)
  desk
}

test "an assessor sees what each dealer is owed for the month" {
  play(() => {
    tab = march_desk().ida.open_tab("/payments")
    expect tab.texts(css(".stats dd")) == ["3", "€122.25", "€37.47", "€159.72"]
    expect tab.texts(css(".payee")) == ["Berg €62.80", "Rossi €96.92"]
    expect rows(tab, "Rossi") == [
      "ROS-0001 | Bar Roma | Mar 1, 2027 | 9 min | €52.00 | €7.50 | €59.50",
      "ROS-0002 | Bar Roma | Mar 1, 2027 | 23 min | €18.25 | €19.17 | €37.42",
    ]
    tab.click("Next month")
    expect tab.is_visible("No claims have been settled in April 2027.")
  })
}

test "a claim is paid in the month that it's settled, and in no other" {
  set_time_limit(120s)
  play(() => {
    var desk = march_desk()
    wait(24h * 31)
    desk.ida = signed_in("ida")
    desk.settle("ROS-0003")
    tab = signed_in("ann").open_tab("/payments")
    expect tab.texts(css("h1, .payee")) == ["Payments for April 2027", "Rossi €162.50"]
    tab.click("Previous month")
    expect tab.texts(css("h1, .payee")) == ["Payments for March 2027", "Rossi €96.92"]
  })
}

test "a dealer's spreadsheet has only their own claims" {
  play(() => {
    expect march_desk().ann.get("/payments/2027-03/csv").body.lines()[1..] == [
      "Rossi,ROS-0001,Bar Roma,2027-03-01,9,52.00,7.50,59.50",
      "Rossi,ROS-0002,Bar Roma,2027-03-01,23,18.25,19.17,37.42",
    ]
    expect joined("mal").get("/payments/2027-03/csv").status() == 403
  })
}

test "a customer's name can't add a column or a formula to the spreadsheet" {
  play(() => {
    desk = Desk()
    entered = Visit { ..sample_visit(desk.machine, [wand]), customer: "=1+1,999.00" }
    desk.settle(desk.ann.send(Server.filing.send(entered)))
    expect desk.ida.get("/payments/2027-03/csv").body.lines()[1..]
      == [`"Rossi","ROS-0001","'=1+1,999.00","2027-03-01","9","52.00","7.50","59.50"`]
  })
}

test "money that's taken back is owed in the month of that settling, and isn't carried forward" {
  set_time_limit(2m)
  play(() => {
    var desk = Desk.with_settled([heating_element, safety_thermostat])
    expect desk.amounts("ROS-0001") == "93, 147.80, 77.50, 225.30"
    march = desk.ann.get("/payments/2027-03/csv").body
    first = desk.ida.send(opening([heating_element]))
    expect desk.ann.get("/payments/2027-03/csv").body == march

    desk.move_to("2027-04-12T10:00:00Z")
    expect desk.decide(first, refused: [heating_element]) == "-60, -126.50, -50.00, -176.50"
    tab = desk.ann.open_tab("/payments")
    expect tab.texts(css(".stats dd")) == ["0", "1", "-€126.50", "-€50.00", "-€176.50"]
    expect rows(tab, "Rossi")
      == ["ROS-0001-A1 | Bar Roma | Apr 12, 2027 | -60 min | -€126.50 | -€50.00 | -€176.50"]
    tab.close()
    expect sheet_rows(desk.ida, "2027-04")
      == ["Rossi,ROS-0001-A1,Bar Roma,2027-04-12,-60,-126.50,-50.00,-176.50"]

    desk.move_to("2027-05-03T10:00:00Z")
    expect desk.decide(desk.ida.send(opening([safety_thermostat])), refused: [safety_thermostat])
      == "-33, -21.30, -27.50, -48.80"
    expect desk.paid_in_all() == 0

    desk.move_to("2027-06-01T10:00:00Z")
    expect desk.decide(desk.ann.send(opening([heating_element, safety_thermostat])))
      == "93, 147.80, 77.50, 225.30"
    expect ["2027-03", "2027-04", "2027-05", "2027-06"].map(month => payees(desk.ann, month)) == [
      ["Rossi €225.30"],
      ["Rossi -€176.50", "Rossi owes the maker €176.50 for this month."],
      ["Rossi -€48.80", "Rossi owes the maker €48.80 for this month."],
      ["Rossi €225.30"],
    ]
    expect desk.ann.get("/payments/2027-03/csv").body == march
    expect payees(desk.bo, "2027-04").is_empty()
  })
}

test "a dealer whose month comes to nothing owes nothing" {
  play(() => {
    desk = Desk.with_settled([heating_element])
    _ = desk.decide(desk.ida.send(opening([heating_element])), refused: [heating_element])
    expect payees(desk.ida, "2027-03") == ["Rossi €0.00"]
  })
}
