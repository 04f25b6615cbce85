// Starts a scene on a data folder that an earlier release wrote. Never make one of those again with
// a later build. Each has Esempio Due, and Rossi's claims from January 2027, at €50 an hour.
import ./desk { Desk }
import ./machines
import ./main { play }
import ./people { invited }

pub type Release = first | second | third

// The first release saved no settled amounts. Its machine has a part 20 that's behind Cup tray
// twice, and Rita sent these:
// - ROS-0001, for the heating element, which is settled.
// - ROS-0002, for the group solenoid, the element and the thermostat, settled without the element.
// - ROS-0003, for part 20, which is waiting and has been corrected 22 times.
const first_folder = embed "../test/first_release/"

// The second had no adjustments. It has the same ROS-0001 and ROS-0002, with their amounts saved.
const second_folder = embed "../test/second_release/"

// The third took a part that was added back for a new one. Its claims were settled, with every part
// approved. Pump motor, Rotary pump and Heating element were then removed and added back, and
// Control board was removed.
// - ROS-0001 is for the motor.
// - So are ROS-0002 and ROS-0003. Each has an adjustment for the pump, behind the second motor. The
//   first is waiting, and the second is approved but not settled.
// - ROS-0004 and ROS-0005 are for the element. Each has a settled adjustment for the second
//   element, which was paid on the first and refused on the second.
// - ROS-0006, for F-600, is for the wand and the board.
const third_folder = embed "../test/third_release/"

table Release.folder(self) -> [(Str, [u8])] {
  :first  => first_folder
  :second => second_folder
  :third  => third_folder
}

// A scene can't check a real password, so the desk has new people. Ann and Bo work for Rossi.
pub fn play_after(release: Release, scene: fn(Desk)) {
  saved = release.folder().map(((name, bytes)) => ("data/{name}", bytes))
  play(files: saved.map(((path, bytes)) => (path[..], bytes)), () => {
    ((ida, _), (ann, ann_id)) = (invited("Ida", :assessor), invited("Ann", employer: "ROS"))
    machine = ida.send(Server.machines.list())[0].id
    scene(Desk { ida, ann, bo: invited("Bo", employer: "ROS").0, ann_id, machine })
  })
}
