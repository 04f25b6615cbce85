import test_tabs { BrowserTab, css }
import server/scenarios
import ../share/parts { element, part, probe, wand }
import ./desk { Desk }
import ./machines
import ./main { play }
import ./pages { rows, totals }

with scenarios

test "a dealer's statement has the visit, each part, each step once, and the totals"
    with test_tabs {
  play(() => {
    desk = Desk()
    tab = desk.ann.open_tab("/claims/{desk.send(desk.ann, [wand, probe, element])}")
    expect tab.texts(css(".facts dd"))
      == ["Aurora", "A-100", "May 10, 2026", "Feb 25, 2027", "It doesn't heat."]
    expect rows(tab, "Parts replaced") == [
      "1 Element P-3 | No ruling | €96.40",
      "2 Probe P-4 | No ruling | €18.25",
      "3 Wand P-6 | No ruling | €52.00",
    ]
    expect rows(tab, "Labor") == [
      "Panel (P-1) | 1 2 paid once | 5 min",
      "Cover (P-2) | 1 2 paid once | 11 min",
      "Element (P-3) | 1 | 30 min",
      "Probe (P-4) | 2 | 7 min",
      "Wand (P-6) | 3 | 9 min",
    ]
    expect totals(tab) == "Parts | €166.65 | Labor 62 min at €50.00/h | €51.67 | Claimed | €218.32"
    expect tab.is_visible(
      "One at a time, these repairs would take 78 min. Sharing steps saves 16 min."
    )
    expect desk.bo.open_tab("/claims/ROS-0001").is_visible("There's no such claim.")
  })
}

test "a long statement shows all of its steps" with test_tabs {
  play(() => {
    desk = Desk()
    for id in 7..=40 {
      desk.ida.send(
        Server.machines.add_part(desk.machine, part(id, "Pipe {id}", 1.00, 2, [id - 1]).details)
      )
    }

    tab = desk.ann.open_tab("/claims/{desk.send(desk.ann, [40])}")
    expect rows(tab, "Labor").size == 35 and totals(tab).contains("Labor 77 min")
  })
}
