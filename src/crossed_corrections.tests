// Two people correct one claim, and one of them changes its machine. The same id is another part on
// another machine, so ticks must never cross from one to the other.
import calls { Edit }
import test_tabs { BrowserTab, css }
import server/scenarios { TestClient, wait }
import ../share/machine { Model }
import ../share/parts { part, PartId }
import ../share/visit { Visit }
import ./desk { Desk }
import ./example_machine { heating_element }
import ./filing
import ./machines { put_on }
import ./main { play }
import ./people { invited }

with scenarios, test_tabs

fn add_uno(desk: Desk) -> Text {
  id = desk.ida.send(Server.machines.add(Model { name: "Uno" }))
  for n in 1..=20 {
    _ = put_on(desk.ida, id, part(n, "Part {n}", 1.00, 1, []).details)
  }

  id
}

data Choice { machine_id: Text, replaced: List<PartId> }

fn correct_to(desk: Desk, colleague: TestClient, id: Str, choice: Choice) {
  was = desk.shown(id).visit
  now = Visit { ..was, machine_id: choice.machine_id, replaced: choice.replaced }
  _ = colleague.send(Server.filing.correct(id, Edit.of(was, now)))
}

fn saved_choice(desk: Desk, id: Str) -> Choice {
  saved = desk.shown(id).visit
  Choice { machine_id: saved.machine_id, replaced: saved.replaced.sorted() }
}

test "ticks for the old machine go when a colleague changes it" {
  play(() => {
    desk = Desk.with_example()
    id = desk.send(desk.ann, [heating_element])
    theirs = Choice { machine_id: add_uno(desk), replaced: [2] }
    tab = desk.ann.open_tab("/claims/{id}/correct")
    tab.click("Steam wand (4170)")
    correct_to(desk, invited("Al", employer: "ROS").0, id, theirs)
    wait(each(0s, 1m))
    tab.click("Save correction")
    expect tab.is_checked("Part 2 (P-2)")
    expect not tab.is_checked("Part 10 (P-10)") and not tab.is_checked("Part 16 (P-16)")
    if tab.is_visible("Keep mine") { tab.click("Keep mine") }
    tab.click("Save correction")
    expect tab.address() == "/claims/{id}" and saved_choice(desk, id) == theirs
  })
}
