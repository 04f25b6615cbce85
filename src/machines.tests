import test_tabs
import server/scenarios { TestClient }
import ../share/parts { cover, element, panel, part, probe, small_list, wand }
import ./account { signed_in }
import ./main { play }

with scenarios

// Adds a machine with the parts in `small_list`, and returns its id.
pub fn add_machine(assessor: TestClient, name: Str) -> Text {
  id = assessor.send(Server.machines.add(Model { name }))
  for listed in small_list() { assessor.send(Server.machines.add_part(id, listed.details)) }
  id
}

pub fn saved_part(assessor: TestClient, id: Str, part_id: PartId) -> Part {
  parts.find(assessor.send(Server.machines.parts_list(id)).parts, part_id) else panic("not listed")
}

pub fn change_part(assessor: TestClient, id: Str, part_id: PartId, change: fn(edit PartDetails)) {
  seen = saved_part(assessor, id, part_id).details
  var changed = copy seen
  change(edit changed)
  _ = assessor.send(Server.machines.update_part(id, part_id, Edit.of(seen, changed)))
}

test "a part can go behind a newer one, but never behind itself" {
  play(() => {
    admin = signed_in("admin")
    id = add_machine(admin, "Aurora")
    for first in [panel, element] {
      expect change_part(admin, id, panel, it => { it.behind = [first] }) fails e
        and e.message == "That makes a loop: Panel would have to come off before itself."
    }

    change_part(admin, id, panel, it => { it.behind = [wand] })
    expect admin.send(Server.machines.parts_list(id)).parts[0].id == wand
  })
}

test "a part is removed only once nothing is behind it, and its id isn't used again" {
  play(() => {
    admin = signed_in("admin")
    id = add_machine(admin, "Aurora")
    expect admin.send(
      Server.machines.remove_part(id, Seen.of(saved_part(admin, id, cover)))
    ) fails e and e.message == "This has to come off before Element. Change that part first."

    admin.send(Server.machines.remove_part(id, Seen.of(saved_part(admin, id, wand))))
    expect admin.send(Server.machines.add_part(id, part(7, "Tip", 3.00, 2, [wand]).details)) fails e
      and e.message.contains("has been removed")
    admin.send(Server.machines.add_part(id, part(7, "Tip", 3.00, 2, []).details))
    expect saved_part(admin, id, 7).details.name == "Tip"
  })
}

test "a screen that's out of date can't overwrite or remove a part" {
  play(() => {
    admin = signed_in("admin")
    id = add_machine(admin, "Aurora")
    seen = saved_part(admin, id, probe)
    change_part(admin, id, probe, it => { it.price = 20.00 })
    late = Edit.of(seen.details, PartDetails { ..seen.details, minutes: 8 })
    expect admin.send(Server.machines.update_part(id, probe, late)) fails e
      and e.code == "changed_elsewhere"
    expect admin.send(Server.machines.remove_part(id, Seen.of(seen))) fails e
      and e.code == "changed_elsewhere"
  })
}

test "a copy needs a name of its own, and then has a list of its own" {
  play(() => {
    admin = signed_in("admin")
    id = add_machine(admin, "Aurora")
    expect admin.send(Server.machines.add(Model { name: " aurora" }, id)) fails e
      and e.message == "Another machine has that name."
    second = admin.send(Server.machines.add(Model { name: "Aurora 3" }, id))
    admin.send(Server.machines.add_part(second, part(7, "Tip", 3.00, 2, [wand]).details))
    expect admin.send(Server.machines.list()).map(it => it.part_count) == [6, 7]
  })
}

// ## Through the page

test "a new desk has no machines" with test_tabs {
  play(() => {
    expect signed_in("admin").open_tab("/").is_visible("No machines have been listed yet.")
  })
}
