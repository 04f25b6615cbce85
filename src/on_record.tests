import calls { Edit }
import test_tabs { BrowserTab, css }
import server/scenarios { becomes_true, TestClient, wait }
import ../share/machine { Model }
import ../share/parts { wand }
import ../share/visit { Visit }
import ./desk { Desk, opening }
import ./example_machine { heating_element, safety_thermostat }
import ./filing
import ./machines { add_machine }
import ./main { play }
import ./saved_claim { day, sample_visit }

with scenarios, test_tabs

fn alerts(tab: BrowserTab) -> List<Text> { tab.texts(css(".alert")) }

fn alerts_on(person: TestClient, id: Str) -> List<Text> {
  tab = person.open_tab("/claims/{id}")
  expect tab.has_text(css("h1"), id)
  alerts(tab)
}

fn gives(id: Str, date: Str) -> Text {
  "{id} gives an earlier installation date for this machine: {date}."
}

fn ended(date: Str) -> Text {
  "By that date, the warranty ended on {date}, before this visit."
}

test "a later date is accepted and paid, and pointed out on the claim and its adjustments" {
  play(() => {
    desk = Desk.with_record()
    id = desk.send_dated(desk.ann, "2025-05-10")
    expected = "{gives("ROS-0001", "May 10, 2024")} {ended("May 10, 2026")}"
    for person in [copy desk.ann, copy desk.ida] { expect alerts_on(person, id) == [expected] }
    expect desk.decide(id) == "83, 126.50, 69.17, 195.67"
    expect desk.shown(id).visit.installed_on == day("2025-05-10")

    expect desk.ann.send(opening([safety_thermostat], id)) == "ROS-0002-A1"
    for person in [copy desk.ann, copy desk.ida] {
      tab = person.open_tab("/claims/ROS-0002-A1")
      expect alerts(tab) == [expected]
      tab.click(css(".moved-date a"))
      expect tab.address() == "/claims/ROS-0001" and alerts(tab).is_empty()
    }
  })
}

test "a date is pointed out from one day later, and the warranty from the day after it ends" {
  play(() => {
    desk = Desk.with_record()
    later = gives("ROS-0001", "May 10, 2024")
    cases: List<(Text, Text, List<Text>)> = [
      ("2024-05-10", "2026-05-09", []),
      ("2024-05-11", "2026-05-10", [later]),
      ("2024-05-11", "2026-05-11", ["{later} {ended("May 10, 2026")}"]),
      (
        "2024-05-11",
        "2026-05-12",
        [
          "The 24-month warranty ended on May 11, 2026, before this visit.",
          "{later} {ended("May 10, 2026")}",
        ],
      ),
    ]
    for (installed, visited, expected) in cases {
      expect alerts_on(desk.ida, desk.send_dated(desk.ann, installed, visited)) == expected
    }
  })
}

test "an earlier date puts the notice on the older claim, whose page is already open" {
  play(() => {
    desk = Desk.with_record()
    (tab, as_it_was) = (desk.ida.open_tab("/claims/ROS-0001"), desk.shown("ROS-0001"))
    id = desk.send_dated(desk.ann, "2024-01-08", "2025-12-01")
    expected = "{gives("ROS-0002", "Jan 8, 2024")} {ended("Jan 8, 2026")}"
    expect becomes_true(15s, () => alerts(tab) == [expected])
    expect alerts_on(desk.ida, id).is_empty() and desk.shown("ROS-0001") == as_it_was
  })
}

test "another model, another serial number and a withdrawn claim don't count" {
  play(() => {
    desk = Desk.with_record()
    for entered in [
      sample_visit(add_machine(desk.ida, "Brera"), [wand]),
      sample_visit(desk.machine, [heating_element], "A-1000"),
    ] {
      other = Visit { ..entered, installed_on: day("2025-05-10"), visited_on: day("2027-02-01") }
      expect alerts_on(desk.ida, desk.ann.send(Server.filing.send(other))).is_empty()
    }

    id = desk.send_dated(desk.ann, "2025-05-10")
    expect alerts_on(desk.ida, id).size == 1
    desk.ann.send(Server.filing.withdraw(desk.seen("ROS-0001")))
    expect alerts_on(desk.ida, id).is_empty()
  })
}

test "the notice names the first claim that gave the date, however many there are" {
  set_time_limit(2m)
  play(() => {
    desk = Desk.with_record()
    _ = desk.send_dated(desk.ann, "2024-05-10", "2026-01-05")
    for date in 1..=25 {
      _ = desk.send_dated(desk.ann, "2025-05-10", "2027-02-{date.zero_pad(2)}")
    }

    tab = desk.ida.open_tab("/claims/ROS-0027")
    expect alerts(tab) == ["{gives("ROS-0001", "May 10, 2024")} {ended("May 10, 2026")}"]
    listed = tab.texts(css(".other-claims a"))
    expect listed.size == 20 and not listed.has("ROS-0001")
  })
}

test "an assessor's notice draws on every dealer's claims, and a dealer's only on their own" {
  play(() => {
    desk = Desk.with_record()
    wait(1s)
    bergs = desk.send_dated(desk.bo, "2025-05-10", "2025-12-01")
    expect alerts_on(desk.ida, bergs) == [gives("ROS-0001", "May 10, 2024")]
    expect alerts_on(desk.bo, bergs).is_empty()

    // Berg's number sorts first, but Rossi's claim was sent first.
    _ = desk.send_dated(desk.bo, "2024-05-10", "2025-12-02")
    expect alerts_on(desk.ida, bergs) == [gives("ROS-0001", "May 10, 2024")]
    expect alerts_on(desk.bo, bergs) == [gives("BER-0002", "May 10, 2024")]
    expect desk.bo.send(Server.on_record.notice("ROS-0001")) fails e
      and e.message == "There's no such claim."
  })
}

test "a claim's notice counts the months that were saved with it, though its model is renamed" {
  play(() => {
    desk = Desk.with_record()
    before = desk.send_dated(desk.ann, "2025-05-10")
    model = desk.shown(before).model
    renamed = Model { name: "Esempio Tre", warranty_months: 30 }
    _ = desk.ida.send(Server.machines.update(desk.machine, Edit.of(model, renamed)))
    after = desk.send_dated(desk.ann, "2025-05-10", "2027-02-26")
    for (id, last_day) in [(before, "May 10, 2026"), (after, "Nov 10, 2026")] {
      expect alerts_on(desk.ida, id) == ["{gives("ROS-0001", "May 10, 2024")} {ended(last_day)}"]
    }
  })
}

// ## On the forms

fn new_form(person: TestClient, serial: Str, model: Str = "Esempio Due") -> BrowserTab {
  tab = person.open_tab("/claims/new")
  tab.type("Machine", model)
  tab.type("Serial number", serial)
  tab
}

fn send_form(tab: BrowserTab) {
  tab.type("Date of visit", "2027-02-25")
  tab.type("Customer", "Bar Roma")
  tab.type("Fault found", "It leaks.")
  tab.click("Heating element (4110)")
  tab.click("Send claim")
}

test "the form's notice follows both dates, and the claim is sent as it was entered" {
  play(() => {
    desk = Desk.with_record()
    (tab, later) = (new_form(desk.ann, "a 100"), gives("ROS-0001", "May 10, 2024"))
    tab.type("Installed on", "2024-05-10")
    expect alerts(tab).is_empty()
    tab.type("Installed on", "2024-05-11")
    expect alerts(tab) == [later]
    tab.type("Date of visit", "2026-05-10")
    expect alerts(tab) == [later]
    tab.type("Date of visit", "2026-05-11")
    expect alerts(tab) == ["{later} {ended("May 10, 2026")}"]

    tab.type("Installed on", "2025-05-10")
    send_form(tab)
    expect tab.address() == "/claims/ROS-0002" and tab.texts(css(".facts dd"))[2] == "May 10, 2025"
    expect alerts(tab) == ["{later} {ended("May 10, 2026")}"]
  })
}

test "the form for correcting has the notice too, and leaves out the claim's own saved date" {
  play(() => {
    desk = Desk.with_record()
    id = desk.send_dated(desk.ann, "2024-01-08", "2025-12-01")
    tab = desk.ann.open_tab("/claims/ROS-0001/correct")
    expect alerts(tab) == ["{gives("ROS-0002", "Jan 8, 2024")} {ended("Jan 8, 2026")}"]
    expect tab.value("Installed on") == "2024-05-10"

    tab.visit("/claims/{id}/correct")
    tab.type("Installed on", "2024-05-11")
    expect alerts(tab) == [gives("ROS-0001", "May 10, 2024")]
    tab.type("Installed on", "2024-05-10")
    expect alerts(tab).is_empty()
    tab.click("Save correction")
    expect tab.address() == "/claims/{id}" and alerts(tab).is_empty()
    expect alerts_on(desk.ida, "ROS-0001").is_empty()
  })
}

test "a dealer can follow the form's link, and come back to what they had entered" {
  play(() => {
    desk = Desk.with_record()
    id = desk.send_dated(desk.ann, "2025-05-10")
    tab = if each(true, false) {
      new_form(desk.ann, "A-100")
    } else {
      desk.ann.open_tab("/claims/{id}/correct")
    }

    tab.type("Installed on", "2025-06-01")
    tab.click("ROS-0001")
    expect tab.address() == "/claims/ROS-0001"
    tab.back()
    expect tab.value("Installed on") == "2025-06-01" and tab.count(css(".moved-date")) == 1
  })
}

// ## Filling it in

test "the date on record is filled in and follows the serial number, until a date is typed" {
  play(() => {
    tab = new_form(Desk.with_record().ann, "a 100")
    expect tab.value("Installed on") == "2024-05-10" and alerts(tab).is_empty()
    tab.type("Serial number", "B-200")
    expect tab.value("Installed on") == ""
    tab.type("Installed on", "2025-06-01")
    tab.type("Serial number", "a 100")
    expect tab.value("Installed on") == "2025-06-01"
    expect alerts(tab) == [gives("ROS-0001", "May 10, 2024")]
  })
}

test "it follows the model too, and nothing is filled in from another model or dealer" {
  play(() => {
    desk = Desk.with_record()
    _ = add_machine(desk.ida, "Brera")
    tab = new_form(desk.ann, "A-100", "Brera")
    expect tab.value("Installed on") == ""
    for (model, date) in [("Esempio Due", "2024-05-10"), ("Brera", "")] {
      tab.type("Machine", model)
      expect tab.value("Installed on") == date
    }

    bergs = new_form(desk.bo, "A-100")
    expect bergs.value("Installed on") == ""
    for form in [tab, bergs] {
      form.type("Installed on", "2025-05-10")
      expect alerts(form).is_empty()
    }
  })
}

test "once the first claim is withdrawn, the next date is filled in, and is sent" {
  play(() => {
    desk = Desk.with_record()
    _ = desk.send_dated(desk.ann, "2025-05-10", "2027-02-01")
    desk.ann.send(Server.filing.withdraw(desk.seen("ROS-0001")))
    tab = new_form(desk.ann, "A-100")
    expect tab.value("Installed on") == "2025-05-10"
    tab.set_network(each(:ok, :lost_reply(1)))
    send_form(tab)
    expect becomes_true(45s, () => tab.address() == "/claims/ROS-0003")
    expect desk.shown("ROS-0003").visit.installed_on == day("2025-05-10")
    tab.visit("/claims/new")
    expect tab.value("Installed on") == "" and tab.value("Serial number") == ""
  })
}

test "a draft remembers whether its date was typed, even if that's the date on record" {
  play(() => {
    (desk, is_typed) = (Desk.with_record(), each(true, false))
    tab = new_form(desk.ann, "A-100")
    if is_typed {
      for date in ["", "2024-05-10"] { tab.type("Installed on", date) }
    }

    match each(0..3) {
      0 => {}
      1 => tab.reload()
      else => {
        tab.click("Payments")
        tab.back()
      }
    }

    expect tab.value("Installed on") == "2024-05-10"
    tab.type("Serial number", "B-200")
    expect tab.value("Installed on") == if is_typed { "2024-05-10" } else { "" }
  })
}

test "a draft's filled-in date is emptied if its claim was withdrawn meanwhile" {
  play(() => {
    desk = Desk.with_record()
    tab = new_form(desk.ann, "A-100")
    tab.click("Payments")
    desk.ann.send(Server.filing.withdraw(desk.seen("ROS-0001")))
    tab.visit("/claims/new")
    expect tab.value("Serial number") == "A-100" and tab.value("Installed on") == ""
  })
}

test "a typed date is kept when its draft goes on in a tab that once filled in the same date" {
  play(() => {
    desk = Desk.with_record()
    first = new_form(desk.ann, "A-100")
    first.click("Discard")
    second = new_form(desk.ann, "B-200")
    second.type("Installed on", "2024-05-10")
    second.close()
    first.visit("/claims/new")
    expect first.value("Serial number") == "B-200"
    first.type("Serial number", "A-100")
    first.type("Serial number", "C-300")
    expect first.value("Installed on") == "2024-05-10"
  })
}

test "a date that another tab typed into the draft is kept, though this tab had filled in the same" {
  play(() => {
    desk = Desk.with_record()
    first = new_form(desk.ann, "A-100")
    first.click("Payments")
    second = desk.ann.open_tab("/claims/new")
    second.type("Serial number", "B-200")
    for date in ["", "2024-05-10"] { second.type("Installed on", date) }
    second.close()
    first.visit("/claims/new")
    first.reload()
    expect first.value("Serial number") == "B-200" and first.value("Installed on") == "2024-05-10"
  })
}

// What's done to the draft in a second tab, after the first has filled in its date.
type Elsewhere = looks | types_date | changes_serial | types_date_for_another | changes_serial_back

test "a draft's date follows the serial number only while no other tab has gone on with it" {
  set_time_limit(5m)
  play(() => {
    (desk, elsewhere, is_open) = (Desk.with_record(), each(Elsewhere.all), each(true, false))
    first = new_form(desk.ann, "A-100")
    if not is_open { first.click("Payments") }
    second = desk.ann.open_tab("/claims/new")
    if is_open and elsewhere is not :looks { second.click("Continue here") }
    if elsewhere is not :looks | :types_date { second.type("Serial number", "B-200") }
    if elsewhere is :types_date | :types_date_for_another {
      for date in ["", "2024-05-10"] { second.type("Installed on", date) }
    }

    if elsewhere is :changes_serial_back { second.type("Serial number", "A-100") }
    second.close()
    if not is_open { first.back() }
    if each(true, false) { first.reload() }
    if first.is_visible("Continue here") { first.click("Continue here") }
    expect first.value("Installed on") == "2024-05-10"
    first.type("Serial number", "C-300")
    expect first.value("Installed on") == if elsewhere is :looks { "" } else { "2024-05-10" }
  })
}

test "two tabs that each fill in the same date both follow their serial numbers" {
  play(() => {
    desk = Desk.with_record()
    for tab in [new_form(desk.ann, "A-100"), new_form(desk.ann, "a100")] {
      expect tab.value("Installed on") == "2024-05-10"
      tab.type("Serial number", "B-200")
      expect tab.value("Installed on") == ""
    }
  })
}

// These are the texts that earlier releases stored. A tab's own has no date once one is typed.
test "a date that a browser already holds as filled in, or as typed, stays so" {
  play(() => {
    (own, standing, expected): (Str, Str, Str) = each(
      (`"2024-05-10 7"`, `{"all":["2023-01-01 6","2024-05-10 7"]}`, ""),
      (`"2024-05-10 7"`, `{"all":["2024-05-10 8"]}`, "2024-05-10"),
      (`" 7"`, `{"all":["2024-05-10 8"]}`, "2024-05-10"),
      (`"2024-05-10"`, `{"all":[]}`, "2024-05-10"),
    )
    tab = new_form(Desk.with_record().ann, "A-100")
    tab.click("Payments")
    tab.store(:session, "filled-in date", own)
    tab.store(:local, "standing filled-in dates", standing)
    tab.visit("/claims/new")
    tab.type("Serial number", "B-200")
    expect tab.value("Installed on") == expected

    tab.type("Installed on", "")
    for (serial, date) in [("A-100", "2024-05-10"), ("B-200", "")] {
      tab.type("Serial number", serial)
      tab.reload()
      expect tab.value("Installed on") == date
    }
  })
}

test "a filled-in date follows the serial number on a device that has no room to store it" {
  play(() => {
    tab = new_form(Desk.with_record().ann, "B-200")
    tab.set_storage_full(true)
    for (serial, date) in [("A-100", "2024-05-10"), ("B-200", "")] {
      tab.type("Serial number", serial)
      expect tab.value("Installed on") == date
    }
  })
}

test "an answer that comes while a date is half typed doesn't get into it" {
  set_time_limit(2m)
  play(() => {
    tab = new_form(Desk.with_record().ann, "A-10")
    tab.set_network(:offline)
    tab.press_in("Serial number", "0")
    for key in ["tab", "0", "6"] { tab.press(key) }
    tab.set_network(:ok)
    wait(30s)
    for key in "012025".chars { tab.press("{key}") }
    expect tab.value("Installed on") == "2025-06-01"
    expect alerts(tab) == [gives("ROS-0001", "May 10, 2024")]
  })
}

test "a claim with a filled-in date is sent once, though the page is reloaded meanwhile" {
  play(() => {
    desk = Desk.with_record()
    tab = new_form(desk.ann, "A-100")
    tab.set_network(:late_reply(20s), only: "/_calls/filing/send")
    send_form(tab)
    tab.reload()
    wait(1m)
    expect tab.is_visible("The form that you sent before this page loaded was saved.")
    expect desk.shown("ROS-0002").visit.installed_on == day("2024-05-10")
    expect tab.value("Serial number") == "" and tab.value("Installed on") == ""
  })
}

test "a slow answer leaves no other machine's date in the field, and replaces no typed one" {
  play(() => {
    desk = Desk.with_record()
    _ = desk.send(desk.ann, [heating_element], "B-200")
    (tab, is_typed) = (new_form(desk.ann, "A-100"), each(true, false))
    tab.set_network(:offline)
    tab.type("Serial number", "B-200")
    expect tab.value("Installed on") == ""
    if is_typed { tab.type("Installed on", "2026-06-01") }
    tab.set_network(:ok)
    wait(30s)
    expect tab.value("Installed on") == if is_typed { "2026-06-01" } else { "2026-05-10" }
  })
}

test "discarding a form forgets that a date was typed, and a correction fills nothing in" {
  play(() => {
    desk = Desk.with_record()
    tab = new_form(desk.ann, "A-100")
    tab.type("Installed on", "2025-06-01")
    tab.click("Discard")
    expect new_form(desk.ann, "A-100").value("Installed on") == "2024-05-10"

    tab.visit("/claims/{desk.send(desk.ann, [heating_element], "B-200")}/correct")
    tab.type("Installed on", "")
    tab.type("Serial number", "A-100")
    expect tab.value("Installed on") == ""
  })
}
