// Two people correct one claim, and one of them changes its machine. The same id is another part on
// another machine, so ticks must never cross from one to the other.
import calls { Edit }
import test_tabs { BrowserTab, css }
import server/scenarios { TestClient, wait }
import ../share/machine { Model }
import ../share/parts { part, PartId }
import ../share/visit { Visit }
import ./desk { Desk }
import ./example_machine { cup_tray, heating_element, steam_wand }
import ./filing
import ./machines { put_on }
import ./main { play }
import ./people { invited }

with scenarios, test_tabs

fn add_uno(desk: Desk) -> Text {
  id = desk.ida.send(Server.machines.add(Model { name: "Uno" }))
  for n in 1..=20 {
    _ = put_on(desk.ida, id, part(n, "Part {n}", 1.00, 1, []).details)
  }

  id
}

data Choice { machine_id: Text, replaced: List<PartId> }

fn correct_to(desk: Desk, colleague: TestClient, id: Str, choice: Choice) {
  was = desk.shown(id).visit
  now = Visit { ..was, machine_id: choice.machine_id, replaced: choice.replaced }
  _ = colleague.send(Server.filing.correct(id, Edit.of(was, now)))
}

fn saved_choice(desk: Desk, id: Str) -> Choice {
  saved = desk.shown(id).visit
  Choice { machine_id: saved.machine_id, replaced: saved.replaced.sorted() }
}

// The form stops once for each change that it hasn't yet pointed out, and one may have come with
// the answer to the last press.
fn save(tab: BrowserTab) {
  tab.click("Save correction")
  if tab.screen().contains("has changed since") { tab.click("Save correction") }
}

test "ticks for the old machine go when a colleague changes it" {
  play(() => {
    desk = Desk.with_example()
    id = desk.send(desk.ann, [heating_element])
    theirs = Choice { machine_id: add_uno(desk), replaced: [2] }
    tab = desk.ann.open_tab("/claims/{id}/correct")
    tab.click("Steam wand (4170)")
    correct_to(desk, invited("Al", employer: "ROS").0, id, theirs)
    wait(each(0s, 1m))
    tab.click("Save correction")
    expect tab.is_checked("Part 2 (P-2)")
    expect not tab.is_checked("Part 10 (P-10)") and not tab.is_checked("Part 16 (P-16)")
    if tab.is_visible("Keep mine") { tab.click("Keep mine") }
    save(tab)
    expect tab.address() == "/claims/{id}" and saved_choice(desk, id) == theirs
  })
}

// ## However they cross

// The claim starts as the Esempio Due's element. Tre is a copy, so its parts have the same ids.
table Mine     | model: Str    | clicks: List<Text>         | ticks: List<PartId> {
  more_ticks   | "Esempio Due" | ["Steam wand (4170)"]      | [heating_element, steam_wand]
  same_on_tre  | "Tre"         | ["Heating element (4110)"] | [heating_element]
  other_on_tre | "Tre"         | ["Steam wand (4170)"]      | [steam_wand]
}

table Theirs  | model: Str    | ticks: List<PartId> {
  other_ticks | "Esempio Due" | [cup_tray]
  same_on_tre | "Tre"         | [heating_element]
  on_uno      | "Uno"         | [2]
}

// When the first person's page learns of the other's save.
type Learning =
  | at_saving
  | while_open
  | before_a_reload
  | after_going_back
  | in_a_new_tab
  | after_taking_over

fn shown_choice(tab: BrowserTab) -> Choice {
  ticks = [cup_tray, 2, heating_element, steam_wand].filter(id => {
    tab.count(css(".ticks input[value='{id}']")) == 1
      and tab.is_checked(css(".ticks input[value='{id}']"))
  })

  Choice { machine_id: tab.value("Machine"), replaced: ticks }
}

fn choice_of(desk: Desk, model: Str, replaced: List<PartId>) -> Choice {
  listed =
    desk.ida.send(Server.machines.list()).first_where(it => it.model.name == model) else never
  Choice { machine_id: listed.id, replaced }
}

// `answers` are for the machine and for the parts, if the form asks about them.
fn cross(
  desk: Desk,
  colleague: TestClient,
  id: Str,
  mine: Mine,
  theirs: Theirs,
  learning: Learning,
  answers: (Str, Str),
) {
  (own, other) =
    (choice_of(desk, mine.model, mine.ticks), choice_of(desk, theirs.model, theirs.ticks))
  address = "/claims/{id}/correct"
  var tab = desk.ann.open_tab(address)
  tab.type("Customer", "Bar Sole")
  if mine.model != "Esempio Due" { tab.type("Machine", mine.model) }
  for label in mine.clicks { tab.click(label) }
  if learning is :after_going_back { tab.click("Payments") }
  if learning is :in_a_new_tab { tab.close() }
  if learning is :after_taking_over {
    first = replace(edit tab, desk.ann.open_tab(address))
    tab.click("Continue here")
    first.close()
  }

  correct_to(desk, colleague, id, other)
  if learning is :while_open | :before_a_reload { wait(10s) }
  if learning is :before_a_reload { tab.reload() }
  if learning is :after_going_back { tab.back() }
  if learning is :in_a_new_tab { tab = desk.ann.open_tab(address) }

  // Nobody's save is undone, and nobody's ticks are dropped, without a word.
  if own != other {
    tab.click("Save correction")
    expect tab.address() == address and saved_choice(desk, id) == other
  }

  for (place, answer) in [(".pair", answers.0), (".stack:has(> .ticks)", answers.1)] {
    expect [own, other].has(shown_choice(tab))
    if tab.is_visible(css("{place} button", text: answer)) {
      tab.click(css("{place} button", text: answer))
    }
  }

  shown = shown_choice(tab)
  expect shown == own or shown == other
  if answers == ("Keep mine", "Keep mine") and mine.model != "Esempio Due" { expect shown == own }
  if answers == ("Use theirs", "Use theirs") and theirs is :on_uno { expect shown == other }
  save(tab)
  expect saved_choice(desk, id) == shown and desk.shown(id).visit.customer == "Bar Sole"
  tab.close()
}

test "a claim is saved with one person's machine and that person's ticks" {
  set_time_limit(5m)
  play(() => {
    (desk, colleague, learning) =
      (Desk.with_example(), invited("Al", employer: "ROS").0, each(Learning.all))
    _ = (add_uno(desk), desk.add_tre())
    for mine in Mine.all {
      for theirs in Theirs.all {
        may_ask_machine = mine.model == "Tre" and theirs is :on_uno
        for n in if may_ask_machine { [0, 1, 2, 3][..] } else { [0, 3][..] } {
          answers = (["Keep mine", "Use theirs"][n / 2], ["Keep mine", "Use theirs"][n % 2])
          id = desk.send(desk.ann, [heating_element], "{Int(mine)}-{Int(theirs)}-{n}")
          cross(desk, colleague, id, mine, theirs, learning, answers)
        }
      }
    }
  })
}

test "of two drafts for one claim, each keeps its own machine and ticks" {
  play(() => {
    desk = Desk.with_example()
    (tre, id) = (desk.add_tre(), desk.send(desk.ann, [heating_element]))
    (first, second) =
      (desk.ann.open_tab("/claims/{id}/correct"), desk.ann.open_tab("/claims/{id}/correct"))
    if each(true, false) { first.type("Machine", "Tre") }
    first.click("Steam wand (4170)")
    firsts = shown_choice(first)
    second.type("Machine", "Tre")
    second.click("Heating element (4110)")
    correct_to(desk, desk.ann, id, Choice { machine_id: desk.machine, replaced: [cup_tray] })
    for tab in [first, second] { tab.reload() }
    on_tre = Choice { machine_id: tre, replaced: [heating_element] }
    expect shown_choice(first) == firsts
    expect shown_choice(second) == on_tre

    first.click("Continue here")
    expect shown_choice(first) == on_tre
  })
}

test "ticks are kept on a device that has no room to store them" {
  play(() => {
    desk = Desk.with_example()
    (tre, id) = (desk.add_tre(), desk.send(desk.ann, [heating_element]))
    tab = desk.ann.open_tab("/claims/{id}/correct")
    tab.set_storage_full(true)
    tab.type("Machine", "Tre")
    for label in ["Cup tray (4010)", "Steam wand (4170)"] { tab.click(label) }
    tab.click("Save correction")
    expect saved_choice(desk, id) == Choice { machine_id: tre, replaced: [cup_tray, steam_wand] }
  })
}

test "a person's own earlier correction is never taken for someone else's" {
  play(() => {
    desk = Desk.with_example()
    (_, id) = (desk.add_tre(), desk.send(desk.ann, [heating_element]))
    tab = desk.ann.open_tab("/claims/{id}")
    for model in ["Tre", "Esempio Due"] {
      tab.click("Correct")
      tab.type("Machine", model)
      tab.reload()
      tab.click("Steam wand (4170)")
      tab.click("Save correction")
      expect tab.address() == "/claims/{id}"
        and saved_choice(desk, id) == choice_of(desk, model, [steam_wand])
    }
  })
}
