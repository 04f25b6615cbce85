import test_tabs { BrowserTab, css }
import server/scenarios { wait }
import ../share/parts { element, probe, pump, wand }
import ./desk { Desk, limescale, opening }
import ./filing
import ./main { play }
import ./pages { rows }
import ./saved_claim { day }

with scenarios, test_tabs

// Rossi has a claim in each status, and Berg has one that's waiting.
fn busy_desk() -> Desk {
  desk = Desk()
  desk.settle(desk.send(desk.ann, [wand], "A-1"))
  wait(1m)
  desk.rule(desk.send(desk.ann, [element, probe], "A-2"), element, limescale)
  wait(1m)
  _ = desk.send(desk.bo, [wand], "B-1")
  wait(1m)
  _ = desk.send(desk.ann, [pump], "A-3")
  wait(1m)
  desk.ann.send(Server.filing.withdraw(desk.seen(desk.send(desk.ann, [pump], "A-4"))))
  desk
}

fn ids(tab: BrowserTab) -> Text { tab.texts(css(".row-link")).join(" ") }

test "a dealer's list and figures have only their own claims" {
  play(() => {
    tab = busy_desk().ann.open_tab("/")
    expect tab.texts(css(".stats dd")) == ["1", "1", "€199.92"]
    expect ids(tab) == "ROS-0003 ROS-0002"
    tab.click("Settled")
    expect ids(tab) == "ROS-0001"
    tab.click("All")
    expect rows(tab, "Claims") == [
      "ROS-0004 | Bar Roma | Aurora A-4 | Feb 25, 2027 | Mar 1, 2027 | Withdrawn | €0.00",
      "ROS-0003 | Bar Roma | Aurora A-3 | Feb 25, 2027 | Mar 1, 2027 | Waiting | €162.50",
      "ROS-0002 | Bar Roma | Aurora A-2 | Feb 25, 2027 | Mar 1, 2027 | In review | €37.42",
      "ROS-0001 | Bar Roma | Aurora A-1 | Feb 25, 2027 | Mar 1, 2027 | Settled | €59.50",
    ]
  })
}

test "an assessor sorts, searches and pages through everyone's claims" {
  play(() => {
    tab = busy_desk().ida.open_tab("/")
    expect tab.texts(css(".stats dd")) == ["2", "1", "€262.72"] and not tab.is_visible("New claim")
    expect ids(tab) == "ROS-0003 BER-0001 ROS-0002"
    tab.click("Amount")
    expect ids(tab) == "ROS-0002 BER-0001 ROS-0003"
    for (typed, expected) in [("berg", "BER-0001"), ("roma a3", "ROS-0003")] {
      tab.type(css("input[type=search]"), typed)
      wait(2s)
      expect ids(tab) == expected
    }

    tab.visit("/?shelf=everything&sort=id&page=2&page_size=3")
    expect ids(tab) == "ROS-0003 ROS-0004"
  })
}

test "an adjustment has its own row, and an open one counts in the figures" {
  play(() => {
    desk = busy_desk()
    desk.settle(desk.ann.send(opening([probe])))
    desk.ann.send(Server.filing.withdraw(desk.seen(desk.ann.send(opening([pump])))))
    _ = desk.ida.send(opening([wand]))
    tab = desk.ann.open_tab("/?sort=id")
    expect tab.texts(css(".stats dd")) == ["2", "1", "€140.42"]
    expect ids(tab) == "ROS-0001-A3 ROS-0002 ROS-0003"
    tab.click("Settled")
    expect ids(tab) == "ROS-0001 ROS-0001-A1"
    tab.click("All")
    expect rows(tab, "Claims")[..4] == [
      "ROS-0001 | Bar Roma | Aurora A-1 | Feb 25, 2027 | Mar 1, 2027 | Settled | €59.50",
      "ROS-0001-A1 | Bar Roma | Aurora A-1 | Feb 25, 2027 | Mar 1, 2027 | Settled | €37.42",
      "ROS-0001-A2 | Bar Roma | Aurora A-1 | Feb 25, 2027 | Mar 1, 2027 | Withdrawn | €0.00",
      "ROS-0001-A3 | Bar Roma | Aurora A-1 | Feb 25, 2027 | Mar 1, 2027 | Waiting | -€59.50",
    ]

    other = desk.bo.open_tab("/?shelf=everything")
    expect other.texts(css(".stats dd")) == ["1", "0", "€62.80"] and ids(other) == "BER-0001"
  })
}

const too_long = "A search can have up to 200 characters."

test "a search has up to 200 characters, however many bytes those take" {
  play(() => {
    (desk, letter) = (Desk(), each("a", "é", "🔧", " "))
    for person in [desk.ann, desk.ida] {
      expect person.send(Server.claim_list.page(:open, Query {
        search: letter.repeat(200),
      })) succeeds

      expect person.send(Server.claim_list.page(:open, Query {
        search: letter.repeat(201),
      })) fails e and e.message == too_long
    }
  })
}

test "the page says that a search is too long, and lets it be shortened" {
  play(() => {
    tab = busy_desk().ann.open_tab("/")
    longest = "roma a3".pad_end(200)
    if each(true, false) {
      tab.type(css("input[type=search]"), "{longest}x")
    } else {
      tab.visit("/?search={"x".repeat(201)}")
    }

    wait(2s)
    expect tab.is_visible(too_long) and ids(tab) == ""
    expect tab.value(css("input[type=search]")).size == 201
    tab.type(css("input[type=search]"), longest)
    wait(2s)
    expect not tab.is_visible(too_long) and ids(tab) == "ROS-0003"
  })
}

test "a dealer with no claims is shown how to send one" {
  play(() => {
    tab = Desk().ann.open_tab("/")
    expect tab.is_visible("There are no claims here.")
    tab.click("New claim")
    expect tab.is_visible("Choose a machine to see its parts.")
  })
}

fn sample_row() -> ClaimRow {
  ClaimRow {
    id: "B",
    dealer: "B",
    customer: "B",
    machine: "B",
    serial: "B",
    visited_on: day("2027-02-02"),
    sent_at: Moment.epoch() + 1h,
    status: :settled,
    amount: 100.00,
  }
}

test "each column sorts by its own value" {
  last = sample_row()
  for (field, first) in [
    ("id", ClaimRow { ..last, id: "A" }),
    ("dealer", ClaimRow { ..last, dealer: "à" }),
    ("customer", ClaimRow { ..last, customer: "à" }),
    ("machine", ClaimRow { ..last, machine: "à" }),
    ("visited_on", ClaimRow { ..last, visited_on: day("2026-12-31") }),
    ("sent_at", ClaimRow { ..last, sent_at: Moment.epoch() }),
    ("status", ClaimRow { ..last, status: :waiting }),
    ("amount", ClaimRow { ..last, amount: 99.00 }),
  ] {
    var sorted: List<ClaimRow> = [last, first]
    sort(edit sorted, field)
    expect sorted == [first, last]
  }
}

test "a search for what's on the plate finds a claim that spelled it differently" {
  play(() => {
    desk = Desk()
    for (sender, serial) in [(desk.ann, "A-100"), (desk.bo, "a100"), (desk.bo, "A-200")] {
      _ = desk.send(sender, [wand], serial)
    }

    expect ids(desk.ida.open_tab("/?sort=id&search=A-100")) == "BER-0001 ROS-0001"
  })
}

// Spells a serial number, with each byte choosing a character's case and what comes after it.
fn spelled(serial: Str, choices: [u8; 5]) -> Text {
  gaps: [Str] = ["", "", "-", " ", "/", ".", " / ", "–"]
  var text = ""
  for at, choice in choices {
    letter = serial[at..at + 1]
    text.add(if choice < 128 { Text(letter) } else { letter.lower_ascii() })
    text.add(gaps[Int(choice) % gaps.size])
  }

  text
}

test "any spelling of a serial number finds any other, and no other machine" (
  saved: [u8; 5],
  typed: [u8; 5],
) {
  wanted = ClaimRow { ..sample_row(), serial: spelled("XZ145", saved) }
  var found: List<ClaimRow> = [wanted, ClaimRow { ..wanted, serial: spelled("XZ146", saved) }]
  keep_matches(edit found, Query { search: spelled("XZ145", typed) })
  expect found == [wanted]
}

test "a word in another alphabet isn't taken for part of a serial number" {
  wanted = ClaimRow { ..sample_row(), customer: "Кафе1" }
  var found: List<ClaimRow> = [wanted, ClaimRow { ..sample_row(), serial: "A-1" }]
  keep_matches(edit found, Query { search: each("кафе", "кафе1") })
  expect found == [wanted]
}

test "the order is the one that the whole query gives" {
  query = Query { sort: each("", "id", "-amount,id", ",id", "-,id", "--,id", ",-") }
  expect first_order(query) == query.order("-sent_at")
}

fn sorted_ids(unsorted: [Text]) -> List<Text> {
  var sorted = unsorted.map(id => ClaimRow { ..sample_row(), id })
  sort(edit sorted, "id")
  sorted.map(row => copy row.id)
}

expect sorted_ids(["ROS-10000", "ROS-9999"]) == ["ROS-9999", "ROS-10000"]

expect sorted_ids(["ROS-0002", "ROS-0001-A10", "ROS-0001-A2", "ROS-0001"])
  == ["ROS-0001", "ROS-0001-A2", "ROS-0001-A10", "ROS-0002"]

test "claims are sorted by their dealer's code, and then by number" (drawn: List<(u8, u32)>) {
  codes: [Str] = ["BER", "RO", "ROS", "ROSA"]
  numbered = drawn.map(((dealer, number)) => (codes[Int(dealer) % codes.size], Int(number)))
  expect sorted_ids(numbered.map(((code, number)) => "{code}-{number.zero_pad(4)}"))
    == numbered.sorted().map(((code, number)) => "{code}-{number.zero_pad(4)}")
}
