// Choosing what must come off first, in the dialogs for adding and editing a part.
import test_tabs { BrowserTab, css }
import server/scenarios
import ./desk { Desk }
import ./machines
import ./main { play }

with scenarios, test_tabs

const picker = "Must come off first"
const message = "Choose the step from the list, or clear this text."

fn new_valve(desk: Desk) -> BrowserTab {
  tab = desk.ida.open_tab("/machines/{desk.machine}")
  tab.click("Add a part")
  tab.type("Part name", "Safety valve")
  tab.type("Part number", "4210")
  tab.type("Price (€)", "10.00")
  tab.type("Minutes to remove and refit", "5")
  tab
}

fn part_count(desk: Desk) -> Int {
  desk.ida.send(Server.machines.parts_list(desk.machine)).parts.size
}

test "a step that's typed but not picked stops the form, and one that's typed in full is found" {
  play(() => {
    desk = Desk.with_example()
    tab = new_valve(desk)
    tab.type(picker, "Boiler insulation")
    tab.click("Add")
    expect part_count(desk) == 20 and tab.texts(css(".field-error")) == [message]
    expect tab.value(picker) == "Boiler insulation" and tab.value("Part name") == "Safety valve"

    tab.type(picker, "Boiler insulation, Drip tray")
    tab.press("enter")
    expect part_count(desk) == 20 and tab.texts(css(".field-error")) == [message]

    tab.type(picker, "Boiler insulation (4100)")
    expect tab.texts(css("[role=option]")) == ["Boiler insulation (4100)"]
    tab.click(css("[role=option]"))
    tab.click("Add")
    expect desk.amounts(desk.send(desk.ann, [20])) == "28, 10.00, 23.33, 33.33"
  })
}
