// Two parts may have the same name, so wherever the page names one, it has to give its number too.
import test_tabs { BrowserTab }
import server/scenarios
import ../share/parts { part }
import ./desk { Desk }
import ./machines
import ./main { play }

fn expect_numbers(tab: BrowserTab) {
  // The field in which a name is edited has only the name.
  screen = tab.screen().replace(`"Gasket"`, "")
  endings = screen.split_text("Gasket").list()[1..]
  expect not endings.is_empty()
  expect endings.filter(it => not it.starts_with(" P-") and not it.starts_with(" (P-")) == []
}

test "every screen gives a part's number with its name" with scenarios, test_tabs {
  set_time_limit(2m)
  play(() => {
    desk = Desk()
    for added in [part(7, "Gasket", 4.00, 6, []), part(8, "Gasket", 5.00, 9, [7])] {
      desk.ida.send(Server.machines.add_part(desk.machine, added.details))
    }

    office = desk.ida.open_tab("/machines/{desk.machine}")
    expect_numbers(office)
    office.click("Edit Gasket (P-7)")
    for label in ["Remove", "Remove it"] {
      expect_numbers(office)
      office.click(label)
    }

    expect office.screen().contains("This has to come off before")
    office.type("Must come off first", "P-8")
    expect_numbers(office)

    shop = desk.ann.open_tab("/claims/new")
    shop.type("Machine", "Aurora")
    shop.click("Gasket (P-8)")
    expect_numbers(shop)

    _ = desk.send(desk.bo, [7, 8])
    office.visit("/claims/{desk.send(desk.ann, [7, 8])}")
    for label in ["Approve Gasket (P-7)", "Refuse Gasket (P-8)", "Normal wear", "Refuse part"] {
      office.click(label)
      expect_numbers(office)
    }
  })
}
