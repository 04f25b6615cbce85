import tasks
import test_tabs { css }
import server/scenarios { becomes_true, kill, start }
import ../share/parts { cover, element, probe, wand }
import ./account { signed_in }
import ./desk { Desk, limescale }
import ./main { play }
import ./pages { rows, totals }
import ./payments
import ./people { invited }

with scenarios

test "a shared step is paid for as long as one approved repair needs it" {
  play(() => {
    desk = Desk()
    id = desk.send(desk.ann, [cover, element, probe])
    var minutes = List<Int>()
    desk.ida.send(Server.assessing.approve_rest(desk.seen(id)))
    for part in [cover, element, probe] {
      desk.rule(id, part, limescale)
      minutes.push(desk.shown(id).statement.payment.minutes)
    }

    expect minutes == [53, 23, 0]
  })
}

test "a claim is settled only when every part has a ruling, and then never changes" {
  play(() => {
    desk = Desk()
    id = desk.send(desk.ann, [element, probe])
    desk.rule(id, element, limescale)
    expect desk.ida.send(Server.assessing.settle(desk.seen(id))) fails e
      and e.message == "Approve or refuse every part before you settle the claim."
    desk.settle(id)
    kill()
    start([])
    expect desk.rule(id, element, :approved) fails e
      and e.message == "This claim has been settled, so it can't be changed."
    expect desk.shown(id).statement.payment.total == 37.42
  })
}

test "only a part that's on the claim can be ruled on" {
  play(() => {
    desk = Desk()
    seen = desk.seen_part(desk.send(desk.ann, [element]), element)
    forged = Seen.of(PartVersion { ..seen.value, part: cover })
    expect desk.ida.send(Server.assessing.rule(forged, :approved)) fails e
      and e.message == "That part isn't on this claim."
  })
}

test "a dealer can't rule on their claim, even after becoming an assessor" {
  play(() => {
    desk = Desk()
    id = desk.send(desk.ann, [wand])
    call = each(
      Server.assessing.rule(desk.seen_part(id, wand), :approved),
      Server.assessing.approve_rest(desk.seen(id)),
      Server.assessing.settle(desk.seen(id)),
    )
    expect desk.ann.send(call) fails e and e.kind is :forbidden
    signed_in("admin").send(Server.people.set_role(desk.ann_id, :assessor))
    expect signed_in("ann").send(call) fails e
      and e.message == "You entered this claim, so another assessor has to rule on it."
  })
}

test "whoever only corrected a claim can't rule on it either, but its dealer's others can" {
  play(() => {
    (desk, admin) = (Desk(), signed_in("admin"))
    ((al, al_id), (_, cy_id)) = (invited("Al", employer: "ROS"), invited("Cy", employer: "ROS"))
    id = desk.send(desk.ann, [wand])
    _ = al.send(desk.correction(id, [wand, probe]))
    for promoted in [al_id, cy_id] { admin.send(Server.people.set_role(promoted, :assessor)) }
    approval = Server.assessing.approve_rest(desk.seen(id))
    expect signed_in("al").send(approval) fails e
      and e.message == "You entered this claim, so another assessor has to rule on it."
    expect signed_in("cy").send(approval) succeeds
  })
}

test "of a settling and a change of ruling that cross, exactly one is saved" {
  set_time_limit(2m)
  play(() => {
    desk = Desk()
    id = desk.send(desk.ann, [wand])
    desk.rule(id, wand, :approved)
    assessors = [copy desk.ida, signed_in("admin")]
    decisions = [
      Server.assessing.settle(desk.seen(id)),
      Server.assessing.rule(desk.seen_part(id, wand), limescale),
    ]
    replies =
      simulate(only: [], () => tasks.map_index(2, i => assessors[i].post_call(decisions[i])))
    shown = desk.shown(id)
    outcome = (replies[0].status() == 200, replies[1].status() == 200, shown.status)
    expect outcome is (true, false, :settled) | (false, true, :in_review)
    expect shown.statement.payment.total == if shown.status is :settled { 59.50 } else { 0.00 }
  })
}

test "a claim that two assessors settle at once is paid once" {
  set_time_limit(2m)
  play(() => {
    desk = Desk()
    id = desk.send(desk.ann, [wand])
    desk.rule(id, wand, :approved)
    assessors = [copy desk.ida, signed_in("admin")]
    settling = Server.assessing.settle(desk.seen(id))
    replies = simulate(only: [], () => tasks.map_index(2, i => assessors[i].post_call(settling)))
    expect replies.count(reply => reply.status() == 200) == 1
    expect desk.ann.send(Server.payments.of_month(none)).dealers.map(it => it.total) == [59.50]
  })
}

test "two assessors can rule on different parts at once, but not on the same one" {
  play(() => {
    desk = Desk()
    id = desk.send(desk.ann, [element, probe])
    second_part = each(element, probe)
    assessors = [copy desk.ida, signed_in("admin")]
    rulings = [
      Server.assessing.rule(desk.seen_part(id, element), :approved),
      Server.assessing.rule(desk.seen_part(id, second_part), limescale),
    ]
    replies = simulate(only: [], () => tasks.map_index(2, i => assessors[i].post_call(rulings[i])))
    expected = if second_part == element { 1 } else { 2 }
    expect replies.count(reply => reply.status() == 200) == expected
    expect desk.shown(id).statement.parts.count(line => line.ruling is not none) == expected
  })
}

test "a claim isn't settled for an amount that the assessor hasn't seen" {
  play(() => {
    desk = Desk()
    id = desk.send(desk.ann, [element])
    desk.rule(id, element, limescale)
    settling = Server.assessing.settle(desk.seen(id))
    desk.rule(id, element, :approved)
    expect signed_in("admin").send(settling) fails e and e.code == "changed_elsewhere"
  })
}

// ## Through the page

test "an assessor rules and settles, while the dealer watches the statement" with test_tabs {
  play(() => {
    desk = Desk()
    address = "/claims/{desk.send(desk.ann, [element, probe, wand])}"
    (office, shop) = (desk.ida.open_tab(address), desk.ann.open_tab(address))
    expect office.is_disabled("Settle claim") and not shop.is_visible("Approve Wand (P-6)")

    office.click("Refuse Element (P-3)")
    office.type("Reason, for the dealer", " ")
    office.click("Refuse part")
    expect office.is_visible("Give a reason, in up to 300 characters.")
    office.click("Limescale damage")
    office.click("Refuse part")
    office.click("Approve Wand (P-6)")
    expect office.texts(css(".ruling [aria-pressed=true]")) == ["Refuse", "Approve"]
    expect totals(office).ends_with("Provisional | €96.92")
    expect office.is_visible("This includes 1 part with no ruling yet.")

    office.click("Approve remaining parts")
    office.click("Settle claim")
    expect office.is_visible("Settle ROS-0001 for €96.92?")
    office.click("Settle")
    expect not office.is_visible("Approve Wand (P-6)")

    expect becomes_true(15s, () => shop.is_visible("Settled"))
    expect rows(shop, "Parts replaced") == [
      "1 Element P-3 Limescale damage | Refused | not paid €96.40",
      "2 Probe P-4 | Approved | €18.25",
      "3 Wand P-6 | Approved | €52.00",
    ]
    expect rows(shop, "Labor") == [
      "Panel (P-1) | 1 2 paid once | 5 min",
      "Cover (P-2) | 1 2 paid once | 11 min",
      "Element (P-3) | 1 | not paid 30 min",
      "Probe (P-4) | 2 | 7 min",
      "Wand (P-6) | 3 | 9 min",
    ]
    expect totals(shop) == "Parts | €70.25 | Labor 32 min at €50.00/h | €26.67 | Payable | €96.92"
  })
}
