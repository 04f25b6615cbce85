import tasks
import server/scenarios { kill, start }
import ../share/parts { cover, element, probe, wand }
import ./account { signed_in }
import ./desk { Desk, limescale }
import ./main { play }
import ./people

with scenarios

test "a shared step is paid for as long as one approved repair needs it" {
  play(() => {
    desk = Desk()
    id = desk.send(desk.ann, [cover, element, probe])
    var minutes = List<Int>()
    desk.ida.send(Server.assessing.approve_rest(desk.seen(id)))
    for part in [cover, element, probe] {
      desk.rule(id, part, limescale)
      minutes.push(desk.shown(id).statement.payment.minutes)
    }

    expect minutes == [53, 23, 0]
  })
}

test "a claim is settled only when every part has a ruling, and then never changes" {
  play(() => {
    desk = Desk()
    id = desk.send(desk.ann, [element, probe])
    desk.rule(id, element, limescale)
    expect desk.ida.send(Server.assessing.settle(desk.seen(id))) fails e
      and e.message == "Approve or refuse every part before you settle the claim."
    desk.settle(id)
    kill()
    start([])
    expect desk.rule(id, element, :approved) fails e
      and e.message == "This claim has been settled, so it can't be changed."
    expect desk.shown(id).statement.payment.total == 37.42
  })
}

test "only a part that's on the claim can be ruled on" {
  play(() => {
    desk = Desk()
    seen = desk.seen_part(desk.send(desk.ann, [element]), element)
    forged = Seen.of(PartVersion { ..seen.value, part: cover })
    expect desk.ida.send(Server.assessing.rule(forged, :approved)) fails e
      and e.message == "That part isn't on this claim."
  })
}

test "a dealer can't rule on their claim, even after becoming an assessor" {
  play(() => {
    desk = Desk()
    id = desk.send(desk.ann, [wand])
    call = each(
      Server.assessing.rule(desk.seen_part(id, wand), :approved),
      Server.assessing.approve_rest(desk.seen(id)),
      Server.assessing.settle(desk.seen(id)),
    )
    expect desk.ann.send(call) fails e and e.kind is :forbidden
    signed_in("admin").send(Server.people.set_role(desk.ann_id, :assessor))
    expect signed_in("ann").send(call) fails e
      and e.message == "You entered this claim, so another assessor has to rule on it."
  })
}

test "two assessors can rule on different parts at once, but not on the same one" {
  play(() => {
    desk = Desk()
    id = desk.send(desk.ann, [element, probe])
    second_part = each(element, probe)
    assessors = [copy desk.ida, signed_in("admin")]
    rulings = [
      Server.assessing.rule(desk.seen_part(id, element), :approved),
      Server.assessing.rule(desk.seen_part(id, second_part), limescale),
    ]
    replies = simulate(only: [], () => tasks.map_index(2, i => assessors[i].post_call(rulings[i])))
    expected = if second_part == element { 1 } else { 2 }
    expect replies.count(reply => reply.status() == 200) == expected
    expect desk.shown(id).statement.parts.count(line => line.ruling is not none) == expected
  })
}
