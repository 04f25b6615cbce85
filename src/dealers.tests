import test_tabs
import server/scenarios { TestClient }
import ../share/payment { HourlyRate }
import ./account { signed_in }
import ./main { play }
import ./pages { rows }

pub fn add_dealer(assessor: TestClient, code: Str, name: Str, hourly_rate: HourlyRate) {
  assessor.send(Server.dealers.add(code, DealerDetails { name, town: "Turin", hourly_rate }))
}

test "an assessor adds a dealer, is told of mistakes, and changes its rate"
    with scenarios, test_tabs {
  play(() => {
    admin = signed_in("admin")
    add_dealer(admin, "ROS", "Rossi", 50.00)
    tab = admin.open_tab("/dealers")
    tab.click("Add a dealer")
    tab.type("Name", "Berg")
    tab.type("Based in", "Graz")
    tab.type("Code for claim numbers", "ros")
    tab.type("Hourly rate (€)", "0")
    tab.click("Add")
    expect tab.is_visible("Enter a rate from 0.01 to 1,000.")
    tab.type("Hourly rate (€)", "61.5")
    tab.click("Add")
    expect tab.is_visible("Rossi already has that code.")
    tab.type("Code for claim numbers", "ber")
    tab.click("Add")

    tab.click("Edit Rossi")
    tab.type("Hourly rate (€)", "52")
    tab.click("Save")
    expect rows(tab, "Dealers") == ["Berg | BER | Graz | €61.50", "Rossi | ROS | Turin | €52.00"]
  })
}

test "a dealer can't be given another's name" with scenarios {
  play(() => {
    admin = signed_in("admin")
    add_dealer(admin, "ROS", "Rossi", 50.00)
    add_dealer(admin, "BER", "Berg", 72.00)
    taken = "ROS already has that name. Add the town, or something else that tells them apart."
    expect add_dealer(admin, "ROM", " rossi", 90.00) fails e and e.message == taken

    berg = DealerDetails { name: "Berg", town: "Turin", hourly_rate: 72.00 }
    (other, own) = (DealerDetails { ..berg, name: "ROSSI" }, DealerDetails { ..berg, name: "BERG" })
    expect admin.send(Server.dealers.update("BER", Edit.of(berg, other))) fails e
      and e.message == taken
    expect admin.send(Server.dealers.update("BER", Edit.of(berg, own))) == own
  })
}
