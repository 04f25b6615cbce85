// Starts the server on a data folder that the first release wrote. Never make that again with a
// later build. It has Esempio Due, with a part 20 that's behind Cup tray twice. Rita, of Rossi,
// sent these in January 2027, at €50 an hour:
// - ROS-0001, for the heating element, which is settled.
// - ROS-0002, for the group solenoid, the element and the thermostat, settled without the element.
// - ROS-0003, for part 20, which is waiting and has been corrected 22 times.
import test_tabs
import server/scenarios
import ../share/machine { Model }
import ../share/parts { part }
import ./background
import ./desk { Desk }
import ./example_machine { cup_tray, side_panels }
import ./machines { change_part, saved_part }
import ./main { play }
import ./people { invited }
import ./filing

with scenarios, test_tabs

const first_file: [u8] = embed "../test/first_release/state.0"
const second_file: [u8] = embed "../test/first_release/state.1"
const end_file: [u8] = embed "../test/first_release/state.end"

// A scene can't check a real password, so the desk has new people. Ann and Bo work for Rossi.
fn play_on_old_data(scene: fn(Desk)) {
  files: [(Str, [u8])] = [
    ("data/state.0", first_file),
    ("data/state.1", second_file),
    ("data/state.end", end_file),
  ]
  play(files: files, () => {
    ((ida, _), (ann, ann_id)) = (invited("Ida", :assessor), invited("Ann", employer: "ROS"))
    machine = ida.send(Server.machines.list())[0].id
    scene(Desk { ida, ann, bo: invited("Bo", employer: "ROS").0, ann_id, machine })
  })
}

const tip = 20

test "a part that names a step twice pays the same, and is mended by a copy or an edit" {
  play_on_old_data(desk => {
    expect desk.shown(desk.send(desk.ann, [tip])).statement.payment.total == 13.83
    change_part(desk.ida, desk.machine, cup_tray, it => { it.price = 20.00 })
    expect saved_part(desk.ida, desk.machine, tip).details.behind
      == [cup_tray, side_panels, cup_tray]

    brera = desk.ida.send(Server.machines.add(Model { name: "Brera" }, desk.machine))
    expect saved_part(desk.ida, brera, tip) == part(tip, "Tip", 3.00, 2, [cup_tray, side_panels])

    tab = desk.ida.open_tab("/machines/{desk.machine}")
    tab.click("Edit Tip (P-20)")
    tab.type("Price (€)", "4")
    tab.click("Save")
    expect saved_part(desk.ida, desk.machine, tip)
      == part(tip, "Tip", 4.00, 2, [cup_tray, side_panels])
  })
}

test "a claim with too many corrections can be saved unchanged, withdrawn or settled" {
  play_on_old_data(desk => {
    id = "ROS-0003"
    _ = desk.ann.send(desk.correction(id, [tip]))
    expect desk.ann.send(desk.correction(id, [cup_tray])) fails e and e.message.contains("20 times")
    expect desk.ann.send(Server.background.of_claim(id)).history.size == 23
    if each(true, false) {
      desk.settle(id)
    } else {
      desk.ann.send(Server.filing.withdraw(desk.seen(id)))
    }

    expect not desk.shown(id).status.is_open and desk.shown(id).statement.payment.total == 13.83
  })
}
