import test_tabs { css }
import server/scenarios { TestClient }
import ../share/parts { cover, element, panel, part, probe, small_list, wand }
import ./account { signed_in }
import ./dealers { add_dealer }
import ./example_machine { cup_tray, heating_element, side_panels }
import ./main { play }
import ./pages { rows }
import ./people { invited }

with scenarios

// Adds a machine with the parts in `small_list`, and returns its id.
pub fn add_machine(assessor: TestClient, name: Str) -> Text {
  id = assessor.send(Server.machines.add(Model { name }))
  for listed in small_list() { assessor.send(Server.machines.add_part(id, listed.details)) }
  id
}

pub fn saved_part(assessor: TestClient, id: Str, part_id: PartId) -> Part {
  parts.find(assessor.send(Server.machines.parts_list(id)).parts, part_id) else panic("not listed")
}

pub fn change_part(assessor: TestClient, id: Str, part_id: PartId, change: fn(edit PartDetails)) {
  seen = saved_part(assessor, id, part_id).details
  var changed = copy seen
  change(edit changed)
  _ = assessor.send(Server.machines.update_part(id, part_id, Edit.of(seen, changed)))
}

// Takes a part off the list, and returns it as it was.
pub fn take_off(assessor: TestClient, id: Str, part_id: PartId) -> PartDetails {
  seen = saved_part(assessor, id, part_id)
  assessor.send(Server.machines.remove_part(id, Seen.of(seen)))
  seen.details
}

// Returns the id that the list gives it.
pub fn put_on(assessor: TestClient, id: Str, details: PartDetails) -> PartId {
  assessor.send(Server.machines.add_part(id, details))
  assessor.send(Server.machines.parts_list(id)).parts.map(it => it.id).max() else never
}

test "a part can go behind a newer one, but never behind itself" {
  play(() => {
    admin = signed_in("admin")
    id = add_machine(admin, "Aurora")
    for first in [panel, element] {
      expect change_part(admin, id, panel, it => { it.behind = [first] }) fails e
        and e.message == "That makes a loop: Panel would have to come off before itself."
    }

    change_part(admin, id, panel, it => { it.behind = [wand] })
    expect admin.send(Server.machines.parts_list(id)).parts[0].id == wand
  })
}

test "a part is removed only once nothing is behind it, and its id isn't used again" {
  play(() => {
    admin = signed_in("admin")
    id = add_machine(admin, "Aurora")
    expect take_off(admin, id, cover) fails e
      and e.message == "This has to come off before Element (P-3). Change that part first."

    _ = take_off(admin, id, wand)
    expect admin.send(Server.machines.add_part(id, part(7, "Tip", 3.00, 2, [wand]).details)) fails e
      and e.message.contains("has been removed")
    admin.send(Server.machines.add_part(id, part(7, "Tip", 3.00, 2, []).details))
    expect saved_part(admin, id, 7).details.name == "Tip"
  })
}

test "a machine lists up to 500 parts at a time" {
  set_time_limit(2m)
  play(() => {
    admin = signed_in("admin")
    id = admin.send(Server.machines.add(Model { name: "Aurora" }))
    for n in 1..=500 {
      admin.send(Server.machines.add_part(id, part(n, "Nut", 1.00, 1, []).details))
    }

    another = part(501, "Bolt", 1.00, 1, []).details
    expect put_on(admin, id, another) fails e and e.message == "A machine can list up to 500 parts."
    _ = take_off(admin, id, 1)
    expect put_on(admin, id, another) == 501
  })
}

test "a part can't name the same step twice" {
  play(() => {
    admin = signed_in("admin")
    id = admin.send(Server.machines.add_example())
    as_it_was = admin.send(Server.machines.parts_list(id))
    refusal = "Cup tray (4010) is named twice under Must come off first."
    repeats: List<List<PartId>> = [[cup_tray, cup_tray], [side_panels, cup_tray, 2, cup_tray]]
    for behind in repeats {
      expect admin.send(
        Server.machines.add_part(id, part(20, "Tip", 3.00, 2, behind).details)
      ) fails e and e.message == refusal
      expect change_part(admin, id, heating_element, it => { it.behind = behind }) fails e
        and e.message == refusal
    }

    expect admin.send(Server.machines.parts_list(id)) == as_it_was
    tip = part(20, "Tip", 3.00, 2, [cup_tray, side_panels])
    admin.send(Server.machines.add_part(id, tip.details))
    expect saved_part(admin, id, 20) == tip
  })
}

test "a screen that's out of date can't overwrite or remove a part" {
  play(() => {
    admin = signed_in("admin")
    id = add_machine(admin, "Aurora")
    seen = saved_part(admin, id, probe)
    change_part(admin, id, probe, it => { it.price = 20.00 })
    late = Edit.of(seen.details, PartDetails { ..seen.details, minutes: 8 })
    expect admin.send(Server.machines.update_part(id, probe, late)) fails e
      and e.code == "changed_elsewhere"
    expect admin.send(Server.machines.remove_part(id, Seen.of(seen))) fails e
      and e.code == "changed_elsewhere"
  })
}

test "a copy needs a name of its own, and then has a list of its own" {
  play(() => {
    admin = signed_in("admin")
    id = add_machine(admin, "Aurora")
    expect admin.send(Server.machines.add(Model { name: " aurora" }, id)) fails e
      and e.message == "Another machine has that name."
    second = admin.send(Server.machines.add(Model { name: "Aurora 3" }, id))
    admin.send(Server.machines.add_part(second, part(7, "Tip", 3.00, 2, [wand]).details))
    expect admin.send(Server.machines.list()).map(it => it.part_count) == [6, 7]
  })
}

// ## Through the page

test "a new desk has no machines, and offers an example" with test_tabs {
  play(() => {
    tab = signed_in("admin").open_tab("/machines")
    expect tab.is_visible("No machines have been listed yet.")
    tab.click("Load a made-up one to try")
    expect tab.is_visible("20 parts · 24-month warranty")
  })
}

test "an assessor copies a machine, and adds, edits and removes a part" with test_tabs {
  play(() => {
    admin = signed_in("admin")
    _ = add_machine(admin, "Aurora")
    tab = admin.open_tab("/machines")
    tab.click("Add a machine")
    tab.type("Model name", "Brera")
    tab.type("Parts list", "Copy from Aurora")
    tab.click("Add")

    tab.click("Add a part")
    tab.type("Part name", "Valve")
    tab.type("Part number", "p-6")
    tab.type("Price (€)", "12.5")
    tab.type("Minutes to remove and refit", "4")
    for (name, number) in [("Cover", "P-2"), ("Wand", "P-6")] {
      tab.type("Must come off first", name)
      tab.click(css("[role=option]", text: "{name} ({number})"))
    }

    tab.click("Add")
    expect tab.is_visible("Wand has that number.")
    tab.type("Part number", "P-7")
    tab.click("Add")
    expect rows(tab, "Parts")[6]
      == "Valve | P-7 | Body | Cover (P-2), Wand (P-6) | 4 min | 29 min | €12.50"

    tab.click("Edit Panel (P-1)")
    tab.type("Minutes to remove and refit", "6")
    tab.click("Save")
    expect rows(tab, "Parts")[6]
      == "Valve | P-7 | Body | Cover (P-2), Wand (P-6) | 4 min | 30 min | €12.50"

    tab.click("Edit Valve (P-7)")
    tab.click("Remove")
    tab.click("Remove it")
    tab.click("Edit machine")
    tab.type("Warranty (months)", "36")
    tab.click("Save")
    tab.click("Machines")
    expect tab.texts(css(".machines p"))
      == ["6 parts · 24-month warranty", "6 parts · 36-month warranty"]
  })
}

test "a dealer reads a parts list, and can't change it" with test_tabs {
  play(() => {
    admin = signed_in("admin")
    add_dealer(admin, "ROS", "Rossi", 50.00)
    (id, (ann, _)) = (add_machine(admin, "Aurora"), invited("ann", employer: "ROS"))
    tab = ann.open_tab("/machines/{id}")
    expect rows(tab, "Parts")[4]
      == "Pump | P-5 | Body | Panel (P-1), Cover (P-2) | 23 min | 39 min | €130.00"
    expect not tab.is_visible("Add a part") and not tab.is_visible("Edit Pump (P-5)")
    expect change_part(ann, id, wand, it => { it.price = 999.00 }) fails e and e.kind is :forbidden
  })
}

test "of two parts with the same name, an assessor can choose the one that's in the way"
    with test_tabs {
  play(() => {
    admin = signed_in("admin")
    id = add_machine(admin, "Aurora")
    admin.send(Server.machines.add_part(id, part(7, "Panel", 40.00, 45, []).details))
    tab = admin.open_tab("/machines/{id}")
    tab.click("Add a part")
    tab.type("Must come off first", "Panel")
    expect tab.texts(css("[role=option]")) == ["Panel (P-1)", "Panel (P-7)"]
  })
}
