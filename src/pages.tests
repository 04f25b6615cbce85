// Reads back what people are shown, and fills in a form, for scenes of any feature.
import csv
import test_tabs { BrowserTab, css }
import server/scenarios { TestClient }
import ./desk { Desk }

// Reads a table back, with a bar between the cells that have any text.
pub fn rows(tab: BrowserTab, label: Str) -> List<Text> {
  row = "table[aria-label='{label}'] tbody tr"
  List
    .filled_by(tab.count(css(row)), at => {
      tab.texts(css("{row}:nth-child({at + 1}) > *"))
        .filter(cell => not cell.is_blank())
        .join(" | ")
    })
    .filter(text => not text.is_empty())
}

pub fn totals(tab: BrowserTab) -> Text { tab.texts(css(".totals dt, .totals dd")).join(" | ") }

// The parts that a form offers, under their headings.
pub fn ticks(tab: BrowserTab) -> List<Text> {
  tab.texts(css(".ticks legend, .ticks label > span:not(.number)"))
}

pub fn ticked(tab: BrowserTab) -> List<Text> {
  tab.texts(css(".ticks label:has(:checked) > span:not(.number)"))
}

// What the assessor sees under "Same serial number".
pub fn beside(desk: Desk, id: Str) -> List<Text> {
  desk.ida.open_tab("/claims/{id}").texts(css(".other-claims div"))
}

// What the month's page says of each dealer.
pub fn payees(person: TestClient, month: Str) -> List<Text> {
  person.open_tab("/payments?month={month}").texts(css(".payee, .owing"))
}

// Reads the cells as a spreadsheet would, since a row that has a minus sign is written in quotes.
pub fn sheet_rows(person: TestClient, month: Str) -> List<Text> {
  csv.rows(person.get("/payments/{month}/csv").body, ',')[1..].map(cells => cells.join(","))
}

// Ann's form for a new claim, with everything but its parts.
pub fn filled_in_form(desk: Desk) -> BrowserTab {
  tab = desk.ann.open_tab("/claims/new")
  tab.type("Machine", "Aurora")
  tab.type("Serial number", "A-100")
  tab.type("Installed on", "2026-05-10")
  tab.type("Date of visit", "2027-02-25")
  tab.type("Customer", "Bar Roma")
  tab.type("Fault found", "It leaks.")
  tab
}

// What Rossi's adjustment form offers under this number, with its headings.
pub fn offered(desk: Desk, number: Str, claim_id: Str = "ROS-0001") -> List<Text> {
  tab = desk.ann.open_tab("/claims/{claim_id}/adjust")
  tab.type("Find a part", number)
  ticks(tab)
}
