// The forms for correcting and adjusting, after a reload or a link and Back.
import calls { Edit }
import random
import test_tabs { BrowserTab, css }
import server/scenarios
import ../share/visit { Visit }
import ./account { signed_in }
import ./desk { Desk }
import ./example_machine { cup_tray, heating_element }
import ./filing
import ./main { play }
import ./pages { ticked }
import ./people { invited }

with scenarios, test_tabs

// The second search hides the first tick.
fn tick_pump_and_wand(tab: BrowserTab) {
  for (search, label) in [("pump", "Rotary pump (4150)"), ("steam", "Steam wand (4170)")] {
    tab.type("Find a part", search)
    tab.click(label)
  }
}

fn part_names(desk: Desk, id: Str) -> List<Text> {
  desk.shown(id).statement.parts.map(line => copy line.name)
}

test "a correction keeps a hidden tick through the notice's link and Back" {
  play(() => {
    desk = Desk.with_record()
    id = desk.send_dated(desk.ann, "2025-05-10")
    tab = desk.ann.open_tab("/claims/{id}/correct")
    tick_pump_and_wand(tab)
    tab.click("ROS-0001")
    tab.back()
    tab.click("Save correction")
    expect part_names(desk, id) == ["Heating element", "Rotary pump", "Steam wand"]
    expect desk.amounts(id) == "129, 332.50, 107.50, 440.00"
  })
}

test "an adjustment keeps a hidden tick through a reload" {
  play(() => {
    desk = Desk.with_settled([heating_element])
    tab = desk.ann.open_tab("/claims/ROS-0001/adjust")
    tick_pump_and_wand(tab)
    tab.type("Reason", "I forgot them.")
    tab.reload()
    tab.click("Open adjustment")
    expect part_names(desk, "ROS-0001-A1") == ["Rotary pump", "Steam wand"]
    expect desk.amounts("ROS-0001-A1") == "46, 206.00, 38.33, 244.33"
  })
}

test "a correction keeps its changed machine through a reload" {
  play(() => {
    desk = Desk.with_example()
    (tre, id) = (desk.add_tre(), desk.send(desk.ann, [heating_element]))
    tab = desk.ann.open_tab("/claims/{id}/correct")
    tab.type("Machine", "Tre")
    for label in ["Heating element (4110)", "Safety thermostat (4120)"] { tab.click(label) }
    tab.reload()
    tab.click("Save correction")
    expect desk.shown(id).visit.machine_id == tre and desk.amounts(id).ends_with("225.30")
  })
}

test "going back to a correction's first machine doesn't bring its ticks back" {
  play(() => {
    desk = Desk.with_example()
    (_, id) = (desk.add_tre(), desk.send(desk.ann, [heating_element]))
    tab = desk.ann.open_tab("/claims/{id}/correct")
    tab.type("Machine", "Tre")
    tab.click("Steam wand (4170)")
    tab.type("Machine", "Esempio Due")
    expect ticked(tab).is_empty()
    tab.reload()
    tab.click("Save correction")
    expect tab.texts(css(".field-error")) == ["Tick each part that you replaced."]
  })
}

test "a correction's ticks come back in a new tab, and can be discarded there" {
  play(() => {
    desk = Desk.with_example()
    id = desk.send(desk.ann, [heating_element])
    first = desk.ann.open_tab("/claims/{id}/correct")
    first.click("Steam wand (4170)")
    first.close()
    tab = desk.ann.open_tab("/claims/{id}/correct")
    expect ticked(tab) == ["Heating element 4110", "Steam wand 4170"]
    tab.click("Discard")
    expect ticked(tab) == ["Heating element 4110"]
    tab.click("Cup tray (4010)")
    tab.click("Save correction")
    expect part_names(desk, id) == ["Cup tray", "Heating element"]
  })
}

// ## Whatever was entered

table Form   | address: Str               | text_field: Str | save: Str         | cancel: Str {
  new_claim  | "/claims/new"              | "Fault found"   | "Send claim"      | "Discard"
  correction | "/claims/ROS-0002/correct" | "Fault found"   | "Save correction" | "Cancel"
  adjustment | "/claims/ROS-0001/adjust"  | "Reason"        | "Open adjustment" | "Cancel"
}

// ROS-0001 and ROS-0003 are settled, and ROS-0002 and ROS-0004 are waiting.
fn desk_with_forms() -> Desk {
  desk = Desk.with_settled([heating_element])
  _ = desk.add_tre()
  ids = ["B", "C", "D"].map(serial => desk.send(desk.ann, [heating_element], serial))
  desk.settle(ids[1])
  desk
}

// All that the form holds, apart from its search.
fn Form.contents(self, tab: BrowserTab) -> List<Text> {
  tab.type("Find a part", "")
  fields: List<Text> = if self is :adjustment {
    []
  } else {
    ["Machine", "Serial number", "Date of visit"]
  }

  (fields + [Text(@text_field)]).map(label => tab.value(label))
    + tab.texts(css(".ticks label:has(:checked)"))
}

fn Form.enter_something(self, tab: BrowserTab, edit rng: random.Rng) {
  match rng.below(if self is :adjustment { 2 } else { 5 }) {
    0 => tab.type(@text_field, "Note {rng.below(100)}")
    1 | 2 => {
      label = ["Rotary pump (4150)", "Steam wand (4170)", "Cup tray (4010)"][rng.below(3)]
      tab.type("Find a part", label.cut(' ').0)
      tab.click(label)
    }
    3 => tab.type("Machine", ["Esempio Due", "Tre"][rng.below(2)])
    else => {
      tab.type("Serial number", "S-{rng.below(100)}")
      tab.type("Date of visit", "2027-02-1{rng.below(10)}")
    }
  }
}

test "a form comes back just as one that was never left" {
  set_time_limit(5m)
  play(() => {
    (desk, seed) = (desk_with_forms(), u64(each(0..8)))
    for form in Form.all {
      (left, stayed) = (desk.ann.open_tab(form.address), signed_in("ann").open_tab(form.address))
      var rng = random.new(seed)
      if form is :new_claim {
        for tab in [left, stayed] { tab.type("Machine", "Tre") }
      }

      for round in 0..4 {
        for _ in 0..3 {
          var same = copy rng
          form.enter_something(left, edit same)
          form.enter_something(stayed, edit rng)
        }

        if round % 2 == 0 {
          left.reload()
        } else {
          left.click("Payments")
          left.back()
        }

        expect form.contents(left) == form.contents(stayed)
      }
    }
  })
}

test "a form comes back only for its own person and claim, and not once it's saved or cancelled" {
  set_time_limit(2m)
  play(() => {
    (desk, form) = (desk_with_forms(), each(Form.correction, Form.adjustment))
    colleague = invited("Al", employer: "ROS").0
    tab = desk.ann.open_tab(form.address)
    untouched = form.contents(tab)
    tab.type(form.text_field, "A private note")
    tick_pump_and_wand(tab)
    tab.visit(form.address.replace("0002", "0004").replace("0001", "0003"))
    expect not tab.is_checked("Steam wand (4170)") and not tab.screen().contains("private")
    expect form.contents(colleague.open_tab(form.address)) == untouched

    tab.visit(form.address)
    expect tab.value(form.text_field) == "A private note"
    is_saved = each(true, false)
    tab.click(if is_saved { form.save } else { form.cancel })
    if each(true, false) { tab.back() } else { tab.visit(form.address) }
    expect not tab.screen().contains("hasn't been saved")
    if not is_saved or form is :adjustment { expect form.contents(tab) == untouched }
  })
}

test "a correction that comes back asks before it undoes a colleague's newer save" {
  play(() => {
    desk = Desk.with_example()
    id = desk.send(desk.ann, [heating_element])
    tab = desk.ann.open_tab("/claims/{id}/correct")
    tick_pump_and_wand(tab)
    tab.click("Payments")
    was = desk.shown(id).visit
    newer = Visit { ..was, customer: "Bar Sole", replaced: [cup_tray] }
    _ = invited("Al", employer: "ROS").0.send(Server.filing.correct(id, Edit.of(was, newer)))
    tab.back()
    if each(true, false) { tab.reload() }
    tab.click("Save correction")
    expect desk.shown(id).visit == newer
    tab.click("Keep mine")
    tab.click("Save correction")
    expect desk.shown(id).visit.customer == "Bar Sole" and desk.amounts(id).ends_with("440.00")
  })
}
