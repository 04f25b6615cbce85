// What's on a phone's screen has to be read without scrolling sideways. These run in Chromium.
import test_tabs { BrowserTab, css }
import server/scenarios { TestClient }
import ../share/parts { part, PartDetails }
import ../share/visit { Visit }
import ./filing
import ./machines
import ./saved_claim { sample_visit }
import ./desk { Desk, limescale }
import ./adjusting { Request }
import ./example_machine { group_solenoid, heating_element, safety_thermostat }
import ./main { play }
import ./pages { totals }

with scenarios, test_tabs

const phone_width = 390

fn open_on_phone(person: TestClient, address: Str) -> BrowserTab {
  tab = person.open_tab(address)
  tab.resize(phone_width, 800)
  tab
}

fn expect_on_screen(tab: BrowserTab, selector: Str) {
  for box in tab.bounding_boxes(css(selector)) {
    expect 0.0 <= box.x and box.x + box.width <= F64(phone_width)
  }
}

test "the Labor table's times fit beside a step that isn't paid" {
  set_time_limit(2m)
  play(() => {
    desk = Desk.with_example()
    id = desk.send(desk.ann, [group_solenoid, heating_element, safety_thermostat])
    desk.rule(id, heating_element, limescale)
    desk.settle(id)
    tab = open_on_phone(desk.ann, "/claims/{id}")
    expect totals(tab) == "Parts | €76.10 | Labor 71 min at €50.00/h | €59.17 | Payable | €135.27"
    labor = "table[aria-label=Labor]"
    expect tab.texts(css("{labor} tr > :last-child")).join(", ")
      == "Time, 3 min, 8 min, 2 min, 14 min, 4 min, 18 min, not paid 25 min, 12 min, not paid 35 min, 10 min"
    expect_on_screen(tab, "{labor} tr > :last-child")
  })
}

test "the notice of an earlier installation date fits, and isn't printed" {
  set_time_limit(2m)
  play(() => {
    desk = Desk.with_record()
    id = desk.send_dated(desk.ann, "2025-05-10")
    tab = open_on_phone(desk.ann, "/")
    for address in ["/claims/{id}/correct", "/claims/{id}"] {
      tab.visit(address)
      expect tab.has_text(css(".moved-date"), "the warranty ended on May 10, 2026")
      expect_on_screen(tab, ".moved-date, .moved-date a")
      expect tab.bounding_box(css(".moved-date a")).height < 25.0  // The number is on one line.
      expect not tab.overflows_horizontally(css("html, .moved-date"))
    }

    tab.set_printing(true)
    expect tab.is_visible("Statement") and not tab.is_visible(css(".moved-date"))
  })
}

// Each name and figure is as long as it can be. A name may be one word, or many.
fn widest_desk(word: Str) -> Desk {
  (desk, name) = (Desk(), word.repeat(80 / word.size))
  for id in 7..=18 {
    widest = PartDetails {
      ..part(id, name, 100_000, 1_440, [id - 1]).details,
      number: "{id}".pad_end(20, 'W'),
    }

    desk.ida.send(Server.machines.add_part(desk.machine, widest))
  }

  for serial in ["1", "2"] {
    entered = sample_visit(desk.machine, List.filled_by(12, at => at + 7), serial.pad_end(30, 'W'))
    id = desk.ann.send(Server.filing.send(Visit { ..entered, customer: name }))
    desk.rule(id, 18, :refused(word.repeat(300 / word.size)))
  }

  desk.settle("ROS-0001")

  // The first adjustment takes everything back, and the second, which is open, would pay it again.
  request = Request {
    reason: word.repeat(300 / word.size),
    named: List.filled_by(12, at => at + 7),
  }

  first = desk.ida.send(Server.adjusting.open("ROS-0001", request))
  for id in request.named { desk.rule(first, id, :refused(request.reason)) }
  desk.settle(first)
  desk.rule(desk.ann.send(Server.adjusting.open("ROS-0001", request)), 18, :refused(request.reason))
  desk
}

test "every table fits on a phone, whatever is in it" {
  set_time_limit(5m)
  play(() => {
    desk = widest_desk(each("W", "Wide "))
    tab = open_on_phone(desk.ida, "/")
    addresses: List<Text> = [
      "/claims/ROS-0001",
      "/claims/ROS-0002",
      "/?shelf=everything",
      "/payments",
      "/machines/{desk.machine}",
      "/dealers",
      "/people",
      "/claims/ROS-0001-A1",
      "/claims/ROS-0001-A2",
      "/claims/ROS-0001/adjust",
    ]
    for address in addresses {
      tab.visit(address)
      expect_on_screen(tab, "tbody tr > *, tbody tr > * *, .totals *, .adjustments *, .ticks *")
      expect not tab.overflows_horizontally(css("html, div:has(> table)"))
    }
  })
}
