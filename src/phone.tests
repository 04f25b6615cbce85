// What's on a phone's screen has to be read without scrolling sideways. These run in Chromium.
import test_tabs { BrowserTab, css }
import server/scenarios { TestClient }
import ./desk { Desk, limescale }
import ./example_machine { group_solenoid, heating_element, safety_thermostat }
import ./claims { totals }
import ./main { play, rows }

with scenarios, test_tabs

const phone_width = 390

fn open_on_phone(person: TestClient, address: Str) -> BrowserTab {
  tab = person.open_tab(address)
  tab.resize(phone_width, 800)
  tab
}

fn expect_on_screen(tab: BrowserTab, selector: Str) {
  for box in tab.bounding_boxes(css(selector)) {
    expect 0.0 <= box.x and box.x + box.width <= F64(phone_width)
  }
}

test "the Labor table's times fit beside a step that isn't paid" {
  set_time_limit(2m)
  play(() => {
    desk = Desk.with_example()
    id = desk.send(desk.ann, [group_solenoid, heating_element, safety_thermostat])
    desk.rule(id, heating_element, limescale)
    desk.settle(id)
    tab = open_on_phone(desk.ann, "/claims/{id}")
    expect totals(tab) == "Parts | €76.10 | Labor 71 min at €50.00/h | €59.17 | Payable | €135.27"
    labor = "table[aria-label=Labor]"
    expect tab.texts(css("{labor} tr > :last-child")).join(", ")
      == "Time, 3 min, 8 min, 2 min, 14 min, 4 min, 18 min, not paid 25 min, 12 min, not paid 35 min, 10 min"
    expect_on_screen(tab, "{labor} tr > :last-child")
  })
}
