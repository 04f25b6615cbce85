// Choosing what must come off first, in the dialogs for adding and editing a part.
import test_tabs { BrowserTab, css }
import server/scenarios
import ../share/parts { PartDetails }
import ./desk { Desk }
import ./machines { put_on }
import ./main { play }

with scenarios, test_tabs

const picker = "Must come off first"
const message = "Choose the step from the list, or clear this text."

fn fill_in(tab: BrowserTab, number: Str) {
  tab.type("Part name", "Safety valve")
  tab.type("Part number", number)
  tab.type("Price (€)", "10.00")
  tab.type("Minutes to remove and refit", "5")
}

fn part_count(desk: Desk) -> Int {
  desk.ida.send(Server.machines.parts_list(desk.machine)).parts.size
}

test "a step that's typed but not picked stops the form, and one that's typed in full is found" {
  play(() => {
    desk = Desk.with_example()
    tab = desk.ida.open_tab("/machines/{desk.machine}")
    tab.click("Add a part")
    fill_in(tab, "4210")
    tab.type(picker, "Boiler insulation")
    tab.click("Add")
    expect part_count(desk) == 20 and tab.texts(css(".field-error")) == [message]
    expect tab.value(picker) == "Boiler insulation" and tab.value("Part name") == "Safety valve"

    tab.type(picker, "Boiler insulation, Drip tray")
    tab.press("enter")
    expect part_count(desk) == 20 and tab.texts(css(".field-error")) == [message]

    tab.type(picker, "Boiler insulation (4100)")
    expect tab.texts(css("[role=option]")) == ["Boiler insulation (4100)"]
    tab.click(css("[role=option]"))
    tab.click("Add")
    expect desk.amounts(desk.send(desk.ann, [20])) == "28, 10.00, 23.33, 33.33"
  })
}

test "text that's left in the field still stops the form after another step is taken off" {
  play(() => {
    desk = Desk.with_example()
    tab = desk.ida.open_tab("/machines/{desk.machine}")
    tab.click("Edit Steam valve (4180)")
    tab.type(picker, "insulation")
    tab.press("escape")
    tab.click(css("dialog [aria-label*=Front]", text: "×"))
    tab.click("Save")
    expect tab.value(picker) == "insulation" and tab.texts(css(".field-error")) == [message]
    expect saved_steps(desk, "4180") == ["Steam wand (4170)", "Front panel (4040)"]
  })
}

// ## Whatever is done in the field

table Typing      | text: Str                      | finds: Str? {
  spaces          | "  "                           | none
  name            | "insulation"                   | "Boiler insulation (4100)"
  name_and_number | "Cup tray 4010"                | "Cup tray (4010)"
  label           | " Steam wand (4170) "          | "Steam wand (4170)"
  unknown         | "Boiler insulation, Drip tray" | none
}

type Then = nothing | pick | leave | clear

fn saved_steps(desk: Desk, number: Str) -> List<Text>? {
  listed = desk.ida.send(Server.machines.parts_list(desk.machine)).parts
  saved = try listed.first_where(it => it.details.number == number)
  saved.details.behind.filter_map(id => parts.find(listed, id)?.label())
}

test "a part is saved with every step that was entered, or not at all" {
  set_time_limit(5m)
  play(() => {
    (desk, is_new) = (Desk.with_example(), each(true, false))
    tab = desk.ida.open_tab("/machines/{desk.machine}")
    for typing in Typing.all {
      for then in Then.all.filter(it => it is not :pick or typing.finds is not none) {
        number = "{Int(typing)}-{Int(then)}"
        if is_new {
          tab.click("Add a part")
          fill_in(tab, number)
        } else {
          _ = put_on(desk.ida, desk.machine, PartDetails {
            number: "{number}?",
            name: "Valve",
            price: 1.00,
            minutes: 1,
          })

          tab.reload()
          tab.click("Edit Valve ({number}?)")
          tab.type("Part number", number)
        }

        tab.type(picker, typing.text)
        match then {
          :nothing => {}
          :pick => tab.press("enter")
          :leave => tab.press("tab")
          :clear => tab.type(picker, "")
        }

        tab.press_in("Part number", "enter")
        if then is :pick {
          expect saved_steps(desk, number) == [typing.finds else never]
        } else if then is :clear or typing is :spaces {
          expect saved_steps(desk, number)?.size == 0
        } else {
          expect saved_steps(desk, number) is none and tab.value(picker) == typing.text
          expect tab.texts(css(".field-error")) == [message]
          tab.click("Cancel")
        }
      }
    }
  })
}
