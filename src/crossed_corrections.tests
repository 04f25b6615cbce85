// Two people correct one claim, and one of them changes its machine. The same id is another part on
// another machine, so ticks must never cross from one to the other.
import calls { Edit }
import test_tabs { BrowserTab, css }
import server/scenarios { TestClient, wait }
import ../share/machine { Model }
import ../share/parts { part, PartId }
import ../share/visit { Visit }
import ./desk { Desk }
import ./example_machine { cup_tray, heating_element, steam_wand }
import ./filing
import ./kept_forms { add_tre }
import ./machines { put_on }
import ./main { play }
import ./people { invited }

with scenarios, test_tabs

fn add_uno(desk: Desk) -> Text {
  id = desk.ida.send(Server.machines.add(Model { name: "Uno" }))
  for n in 1..=20 {
    _ = put_on(desk.ida, id, part(n, "Part {n}", 1.00, 1, []).details)
  }

  id
}

data Choice { machine_id: Text, replaced: List<PartId> }

fn correct_to(desk: Desk, colleague: TestClient, id: Str, choice: Choice) {
  was = desk.shown(id).visit
  now = Visit { ..was, machine_id: choice.machine_id, replaced: choice.replaced }
  _ = colleague.send(Server.filing.correct(id, Edit.of(was, now)))
}

fn saved_choice(desk: Desk, id: Str) -> Choice {
  saved = desk.shown(id).visit
  Choice { machine_id: saved.machine_id, replaced: saved.replaced.sorted() }
}

test "ticks for the old machine go when a colleague changes it" {
  play(() => {
    desk = Desk.with_example()
    id = desk.send(desk.ann, [heating_element])
    theirs = Choice { machine_id: add_uno(desk), replaced: [2] }
    tab = desk.ann.open_tab("/claims/{id}/correct")
    tab.click("Steam wand (4170)")
    correct_to(desk, invited("Al", employer: "ROS").0, id, theirs)
    wait(each(0s, 1m))
    tab.click("Save correction")
    expect tab.is_checked("Part 2 (P-2)")
    expect not tab.is_checked("Part 10 (P-10)") and not tab.is_checked("Part 16 (P-16)")
    if tab.is_visible("Keep mine") { tab.click("Keep mine") }
    tab.click("Save correction")
    expect tab.address() == "/claims/{id}" and saved_choice(desk, id) == theirs
  })
}

// ## However they cross

// The claim starts as the Esempio Due's element. Tre is a copy, so its parts have the same ids.
table Mine     | model: Str    | clicks: List<Text>         | ticks: List<PartId> {
  more_ticks   | "Esempio Due" | ["Steam wand (4170)"]      | [heating_element, steam_wand]
  same_on_tre  | "Tre"         | ["Heating element (4110)"] | [heating_element]
  other_on_tre | "Tre"         | ["Steam wand (4170)"]      | [steam_wand]
}

table Theirs  | model: Str    | ticks: List<PartId> {
  other_ticks | "Esempio Due" | [cup_tray]
  same_on_tre | "Tre"         | [heating_element]
  on_uno      | "Uno"         | [2]
}

// When the first person's page learns of the other's save.
type Learning = at_saving | while_open | before_a_reload | after_going_back | in_a_new_tab

fn shown_choice(tab: BrowserTab) -> Choice {
  ticks = [cup_tray, 2, heating_element, steam_wand].filter(id => {
    tab.count(css(".ticks input[value='{id}']")) == 1
      and tab.is_checked(css(".ticks input[value='{id}']"))
  })

  Choice { machine_id: tab.value("Machine"), replaced: ticks }
}

fn choice_of(desk: Desk, model: Str, replaced: List<PartId>) -> Choice {
  listed =
    desk.ida.send(Server.machines.list()).first_where(it => it.model.name == model) else never
  Choice { machine_id: listed.id, replaced }
}

// `answers` are for the machine and for the parts, if the form asks about them.
fn cross(
  desk: Desk,
  colleague: TestClient,
  id: Str,
  mine: Mine,
  theirs: Theirs,
  learning: Learning,
  answers: (Str, Str),
) {
  (own, other) =
    (choice_of(desk, mine.model, mine.ticks), choice_of(desk, theirs.model, theirs.ticks))
  address = "/claims/{id}/correct"
  var tab = desk.ann.open_tab(address)
  tab.type("Customer", "Bar Sole")
  if mine.model != "Esempio Due" { tab.type("Machine", mine.model) }
  for label in mine.clicks { tab.click(label) }
  if learning is :after_going_back { tab.click("Payments") }
  if learning is :in_a_new_tab { tab.close() }
  correct_to(desk, colleague, id, other)
  if learning is :while_open | :before_a_reload { wait(10s) }
  if learning is :before_a_reload { tab.reload() }
  if learning is :after_going_back { tab.back() }
  if learning is :in_a_new_tab { tab = desk.ann.open_tab(address) }

  // Nobody's save is undone, and nobody's ticks are dropped, without a word.
  if own != other {
    tab.click("Save correction")
    expect tab.address() == address and saved_choice(desk, id) == other
  }

  for (place, answer) in [(".pair", answers.0), (".stack:has(> .ticks)", answers.1)] {
    expect [own, other].has(shown_choice(tab))
    if tab.is_visible(css("{place} button", text: answer)) {
      tab.click(css("{place} button", text: answer))
    }
  }

  shown = shown_choice(tab)
  expect shown == own or shown == other
  if answers == ("Keep mine", "Keep mine") and mine.model != "Esempio Due" { expect shown == own }
  if answers == ("Use theirs", "Use theirs") and theirs is :on_uno { expect shown == other }
  tab.click("Save correction")
  if own == other and tab.address() == address { tab.click("Save correction") }
  expect saved_choice(desk, id) == shown and desk.shown(id).visit.customer == "Bar Sole"
  tab.close()
}

test "a claim is saved with one person's machine and that person's ticks" {
  set_time_limit(5m)
  play(() => {
    (desk, colleague, learning) =
      (Desk.with_example(), invited("Al", employer: "ROS").0, each(Learning.all))
    _ = (add_uno(desk), add_tre(desk))
    for mine in Mine.all {
      for theirs in Theirs.all {
        for n in 0..4 {
          answers = (["Keep mine", "Use theirs"][n / 2], ["Keep mine", "Use theirs"][n % 2])
          id = desk.send(desk.ann, [heating_element], "{Int(mine)}-{Int(theirs)}-{n}")
          cross(desk, colleague, id, mine, theirs, learning, answers)
        }
      }
    }
  })
}
