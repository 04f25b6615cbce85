// The forms for correcting and adjusting, after a reload or a link and Back.
import test_tabs { BrowserTab }
import server/scenarios
import ../share/machine { Model }
import ./desk { Desk }
import ./example_machine { heating_element }
import ./machines
import ./main { play }
import ./on_record { desk_with_record, send_dated }

with scenarios, test_tabs

// The second search hides the first tick.
fn tick_pump_and_wand(tab: BrowserTab) {
  for (search, label) in [("pump", "Rotary pump (4150)"), ("steam", "Steam wand (4170)")] {
    tab.type("Find a part", search)
    tab.click(label)
  }
}

fn part_names(desk: Desk, id: Str) -> List<Text> {
  desk.shown(id).statement.parts.map(line => copy line.name)
}

pub fn add_tre(desk: Desk) -> Text {
  desk.ida.send(Server.machines.add(Model { name: "Tre" }, desk.machine))
}

test "a correction keeps a hidden tick through the notice's link and Back" {
  play(() => {
    desk = desk_with_record()
    id = send_dated(desk, desk.ann, "2025-05-10")
    tab = desk.ann.open_tab("/claims/{id}/correct")
    tick_pump_and_wand(tab)
    tab.click("ROS-0001")
    tab.back()
    tab.click("Save correction")
    expect part_names(desk, id) == ["Heating element", "Rotary pump", "Steam wand"]
    expect desk.amounts(id) == "129, 332.50, 107.50, 440.00"
  })
}

test "an adjustment keeps a hidden tick through a reload" {
  play(() => {
    desk = Desk.with_settled([heating_element])
    tab = desk.ann.open_tab("/claims/ROS-0001/adjust")
    tick_pump_and_wand(tab)
    tab.type("Reason", "I forgot them.")
    tab.reload()
    tab.click("Open adjustment")
    expect part_names(desk, "ROS-0001-A1") == ["Rotary pump", "Steam wand"]
    expect desk.amounts("ROS-0001-A1") == "46, 206.00, 38.33, 244.33"
  })
}

test "a correction keeps its changed machine through a reload" {
  play(() => {
    desk = Desk.with_example()
    (tre, id) = (add_tre(desk), desk.send(desk.ann, [heating_element]))
    tab = desk.ann.open_tab("/claims/{id}/correct")
    tab.type("Machine", "Tre")
    for label in ["Heating element (4110)", "Safety thermostat (4120)"] { tab.click(label) }
    tab.reload()
    tab.click("Save correction")
    expect desk.shown(id).visit.machine_id == tre and desk.amounts(id).ends_with("225.30")
  })
}
