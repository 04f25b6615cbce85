// Follows "A first claim" in README.md, step by step.
import test_tabs { BrowserTab, open_tab }
import server/scenarios { checkpoint }
import ./account { mailed_code, sign_in_by_form }
import ./main { play }
import ./pages { rows, totals }

with scenarios, test_tabs

fn fill_in(tab: BrowserTab, fields: [(Str, Str)]) {
  for (label, text) in fields { tab.type(label, text) }
}

fn press(tab: BrowserTab, labels: [Str]) {
  for label in labels { tab.click(label) }
}

// These are steps 1 to 6. It returns the admin's tab and Rita's.
fn send_first_claim() -> (BrowserTab, BrowserTab) {
  (office, since) = (open_tab("/"), checkpoint())
  sign_in_by_form(office, "admin", "a-password")
  press(office, ["Machines", "Load a made-up one to try", "Dealers", "Add a dealer"])
  fill_in(office, [
    ("Name", "Rossi"),
    ("Based in", "Turin"),
    ("Code for claim numbers", "ROS"),
    ("Hourly rate (€)", "50"),
  ])
  press(office, ["Add", "People", "Invite someone"])
  fill_in(office, [
    ("Their name", "Rita"),
    ("Their email", "rita@example.com"),
    ("Dealer they work for", "Rossi"),
  ])
  office.click("Invite")

  shop = open_tab("/reset#{mailed_code("rita", since)}", browser: "private")
  shop.type("Password", "another-long-one")
  press(shop, ["Set password", "Sign in with it"])
  sign_in_by_form(shop, "rita", "another-long-one")
  shop.click("New claim")
  fill_in(shop, [
    ("Machine", "Esempio Due"),
    ("Serial number", "A-100"),
    ("Installed on", "2026-05-10"),
    ("Date of visit", "2026-12-01"),
    ("Customer", "Bar Roma"),
    ("Fault found", "It doesn't heat."),
  ])
  press(shop, ["Heating element (4110)", "Safety thermostat (4120)", "Send claim"])
  (office, shop)
}

test "the example goes from an empty desk to a settled statement" {
  play(() => {
    (office, shop) = send_first_claim()
    press(office, ["Claims", "ROS-0001", "Approve remaining parts", "Settle claim", "Settle"])
    shop.reload()
    expect rows(shop, "Labor") == [
      "Cup tray (4010) | 1 2 paid once | 3 min",
      "Side panels (4020) | 1 2 paid once | 8 min",
      "Boiler drain plug (4090) | 1 | 25 min",
      "Boiler insulation (4100) | 1 2 paid once | 12 min",
      "Heating element (4110) | 1 | 35 min",
      "Safety thermostat (4120) | 2 | 10 min",
    ]
    expect totals(shop) == "Parts | €147.80 | Labor 93 min at €50.00/h | €77.50 | Payable | €225.30"
  })
}

test "the example's shared steps are still paid if its element is refused" {
  play(() => {
    (office, _) = send_first_claim()
    press(office, ["Claims", "ROS-0001", "Refuse Heating element (4110)", "Normal wear"])
    press(office, ["Refuse part", "Approve remaining parts", "Settle claim", "Settle"])
    expect totals(office) == "Parts | €21.30 | Labor 33 min at €50.00/h | €27.50 | Payable | €48.80"
  })
}
