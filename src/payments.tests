import test_tabs { css }
import server/scenarios { wait }
import ../share/parts { element, probe, pump, wand }
import ../share/visit { Visit }
import ./account { joined, signed_in }
import ./desk { Desk, limescale }
import ./filing
import ./main { play, rows }
import ./saved_claim { sample_visit }

with scenarios, test_tabs

// Two of Rossi's claims and one of Berg's are settled in March. ROS-0003 is approved but still
// open.
fn march_desk() -> Desk {
  desk = Desk()
  desk.settle(desk.send(desk.ann, [wand], "A-1"))
  desk.settle(desk.send(desk.bo, [wand], "B-1"))
  desk.rule(desk.send(desk.ann, [element, probe], "A-2"), element, limescale)
  desk.settle("ROS-0002")
  desk.rule(desk.send(desk.ann, [pump], "A-3"), pump, :approved)
  desk
}

test "an assessor sees what each dealer is owed for the month" {
  play(() => {
    tab = march_desk().ida.open_tab("/payments")
    expect tab.texts(css(".stats dd")) == ["3", "€122.25", "€37.47", "€159.72"]
    expect tab.texts(css(".payee")) == ["Berg €62.80", "Rossi €96.92"]
    expect rows(tab, "Rossi") == [
      "ROS-0001 | Bar Roma | Mar 1, 2027 | 9 min | €52.00 | €7.50 | €59.50",
      "ROS-0002 | Bar Roma | Mar 1, 2027 | 23 min | €18.25 | €19.17 | €37.42",
    ]
    tab.click("Next month")
    expect tab.is_visible("No claims have been settled in April 2027.")
  })
}

test "a claim is paid in the month that it's settled, and in no other" {
  set_time_limit(120s)
  play(() => {
    var desk = march_desk()
    wait(24h * 31)
    desk.ida = signed_in("ida")
    desk.settle("ROS-0003")
    tab = signed_in("ann").open_tab("/payments")
    expect tab.texts(css("h1, .payee")) == ["Payments for April 2027", "Rossi €162.50"]
    tab.click("Previous month")
    expect tab.texts(css("h1, .payee")) == ["Payments for March 2027", "Rossi €96.92"]
  })
}

test "a dealer's spreadsheet has only their own claims" {
  play(() => {
    expect march_desk().ann.get("/payments/2027-03/csv").body.lines()[1..] == [
      "Rossi,ROS-0001,Bar Roma,2027-03-01,9,52.00,7.50,59.50",
      "Rossi,ROS-0002,Bar Roma,2027-03-01,23,18.25,19.17,37.42",
    ]
    expect joined("mal").get("/payments/2027-03/csv").status() == 403
  })
}

test "a customer's name can't add a column or a formula to the spreadsheet" {
  play(() => {
    desk = Desk()
    entered = Visit { ..sample_visit(desk.machine, [wand]), customer: "=1+1,999.00" }
    desk.settle(desk.ann.send(Server.filing.send(entered)))
    expect desk.ida.get("/payments/2027-03/csv").body.lines()[1..]
      == [`"Rossi","ROS-0001","'=1+1,999.00","2027-03-01","9","52.00","7.50","59.50"`]
  })
}
