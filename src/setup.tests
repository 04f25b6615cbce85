import test_tabs { css }
import server/scenarios
import ./account { signed_in }
import ./dealers { add_dealer }
import ./machines { add_machine }
import ./main { play }
import ./people { invited }

test "a new desk lists what's left to do, until there's nothing" with scenarios, test_tabs {
  play(() => {
    admin = signed_in("admin")
    add_dealer(admin, "ROS", "Rossi", 50.00)
    expect admin.open_tab("/").texts(css(".receipt a"))
      == ["List a machine and its parts", "Invite someone who works there"]
    _ = (add_machine(admin, "Aurora"), invited("ann", employer: "ROS"))
    expect not admin.open_tab("/").is_visible("Before the first claim")
  })
}
