import test_tabs { css }
import server/scenarios
import ./account { signed_in }
import ./dealers { add_dealer }
import ./machines { add_machine }
import ./main { play }
import ./people { invited }

test "a new desk lists what's left to do, until there's nothing" with scenarios, test_tabs {
  play(() => {
    admin = signed_in("admin")
    add_dealer(admin, "ROS", "Rossi", 50.00)
    expect admin.open_tab("/").texts(css(".receipt a"))
      == ["List a machine and its parts", "Invite someone who works there"]
    _ = (add_machine(admin, "Aurora"), invited("ann", employer: "ROS"))
    expect not admin.open_tab("/").is_visible("Before the first claim")
  })
}

test "an assessor is told to ask an admin for the last step" with scenarios, test_tabs {
  play(() => {
    tab = invited("ida", :assessor).0.open_tab("/")
    expect tab.texts(css(".receipt a"))
      == ["List a machine and its parts", "Add a dealer and its hourly rate"]
    expect tab.is_visible("Ask an admin to invite someone who works there")
    tab.click("Dealers")
    expect tab.is_visible("Add a dealer here, and then ask an admin to invite its people.")
  })
}
