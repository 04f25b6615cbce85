import test_tabs
import server/scenarios
import ./account { signed_in }
import ./main { play }

test "a new desk has no machines" with scenarios, test_tabs {
  play(() => {
    expect signed_in("admin").open_tab("/").is_visible("No machines have been listed yet.")
  })
}
