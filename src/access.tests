import calls { Edit, Seen }
import server/access_test { Customer }
import server/scenarios { anonymous }
import server/two_worlds
import ../share/machine { Model }
import ../share/parts { cover, element, PartDetails, probe, pump, wand }
import ../share/values { Euros }
import ../share/visit { Visit }
import ./account { joined, signed_in }
import ./assessing
import ./claims { ClaimVersion }
import ./dealers { add_dealer }
import ./desk { Desk, opening }
import ./machines { add_machine, change_part, saved_part }
import ./main { play }
import ./people { invited, moving }
import ./saved_claim { day, sample_visit }
import ./filing
import ./on_record

// This finds every route by itself, and fails if a dealer can see or change another's data, or use
// what's only for assessors. The parts lists are meant for all dealers.
test "each route keeps users apart" with scenarios {
  set_time_limit(5m)
  access_test.run(play, set_up_users, [
    :shared("/_calls/account/join"),
    :shared("/_calls/reset/*"),
    :shared(reading_machines),
    :shared_input("/_calls/filing/*", "machine_id"),
  ])
}

// The next four play a scene twice, changing only a secret, and fail if any route then sends an
// outsider something different.
test "only an assessor can tell what a member's email address is" with scenarios {
  set_time_limit(5m)
  two_worlds.run(play, worlds => {
    (admin, desk) = (signed_in("admin"), Desk())
    _ = worlds.secretly_either(
      owner: admin,
      outsiders: [desk.bo, anonymous()],
      () => admin.post_call(Server.people.invite("Ann", "ann@example.com", :dealer)),
      () => admin.post_call(Server.people.invite("Ann", "amy@example.com", :dealer)),
    )

    own = desk.send(desk.bo, [element])
    _ = desk.bo.send(desk.correction(own, [probe]))
    desk.rule(own, probe, :approved)
    try_as_outsiders(desk, own, desk.seen(own).value.number)
    desk.settle(own)
    _ = desk.bo.send(opening([element], own))
  })
}

test "a dealer can't tell that another has claimed, even for the same visit" with scenarios {
  set_time_limit(10m)
  two_worlds.run(play, worlds => {
    desk = Desk()
    _ = worlds.secretly(owner: desk.ann, outsiders: [desk.bo, anonymous()], () => {
      desk.settle(desk.send(desk.ann, [element]))
      desk.ann.post_call(Server.filing.send(sample_visit(desk.machine, [probe], "A-200")))
    })

    own = desk.send(desk.bo, [element])
    change =
      Edit.of(sample_visit(desk.machine, [element]), sample_visit(desk.machine, [probe], "A-200"))
    _ = desk.bo.send(Server.filing.correct(own, change))
    try_as_outsiders(desk, "ROS-0002", 1)
    _ = desk.bo.post_call(opening([probe]))
    desk.settle(own)
    _ = desk.bo.send(opening([element], own))
    worlds.also_get(["/payments/2027-03/csv"])
  })
}

test "a dealer can't tell that another has given an earlier installation date" with scenarios {
  set_time_limit(10m)
  two_worlds.run(play, worlds => {
    desk = Desk()
    earlier = Visit { ..sample_visit(desk.machine, [element]), installed_on: day("2024-05-10") }
    _ = worlds.secretly(owner: desk.ann, outsiders: [desk.bo, anonymous()], () => {
      desk.ann.post_call(Server.filing.send(earlier))
    })

    try_as_outsiders(desk, "ROS-0001", 1)
    own = desk.send(desk.bo, [element])
    _ = desk.bo.send(desk.correction(own, [probe]))
    expect desk.bo.send(Server.on_record.notice(own)) is none
    desk.settle(own)
    expect desk.bo.send(Server.on_record.notice(desk.bo.send(opening([element], own)))) is none
  })
}

test "a dealer can't tell that another's claim has adjustments" with scenarios {
  set_time_limit(10m)
  two_worlds.run(play, worlds => {
    desk = Desk()
    desk.settle(desk.send(desk.ann, [element]))
    _ = worlds.secretly(owner: desk.ann, outsiders: [desk.bo, anonymous()], () => {
      desk.settle(desk.ida.send(opening([element])))
      desk.ann.post_call(opening([probe]))
    })

    own = desk.send(desk.bo, [element])
    _ = desk.bo.send(desk.correction(own, [cover]))
    desk.settle(own)
    for claim_id in ["ROS-0001", "ROS-0001-A1", own] {
      _ = desk.bo.post_call(opening([probe], claim_id))
    }

    try_as_outsiders(desk, "ROS-0001-A2", 1)
    worlds.also_get(["/payments/2027-03/csv"])
  })
}

// Bo and a visitor make the calls whose arguments have to agree, which two_worlds can't
// make up by itself.
fn try_as_outsiders(desk: Desk, claim_id: Str, version: Int) {
  listed = saved_part(desk.bo, desk.machine, probe).details
  repricing = Edit.of(listed, PartDetails { ..listed, price: 999.00 })
  seen = Seen.of(ClaimVersion { id: claim_id, number: version })
  for (outsider, status) in [(copy desk.bo, 403), (anonymous(), 401)] {
    expect outsider.post_call(Server.machines.update_part(desk.machine, probe, repricing)).status()
      == status
    expect outsider.post_call(Server.assessing.settle(seen)).status() == status
    for serial in ["A-100", "A-200"] {
      _ = outsider.post_call(Server.on_record.of_machine(desk.machine, serial, ""))
    }
  }
}

const reading_machines =
  "/_calls/machines/list /_calls/machines/parts_list /_calls/machines/parts_to_tick"

// List what a lower role may use after `except`, so that a route that's added later is refused too.
const only_for_admins =
  "/_calls/people/* except /_calls/people/list /_calls/people/withdraw /_calls/people/set_disabled"

// Someone who works for neither the maker nor a dealer has their own account, and nothing else.
const only_for_the_desk = """
  /payments/* /_calls/* except /_calls/account/* /_calls/reset/* /_calls/session /_calls/sign_out
  """

// This is called for each of two dealers, on one server. Each gets a settled claim with an open
// adjustment, and two waiting claims, one of which has an earlier installation date.
fn set_up_users(name: Str) -> Customer {
  (signed_out, admin) = (joined("old-{name}"), signed_in("admin"))
  expect signed_out.post("/_calls/sign_out", "").status() == 204
  ((clerk, _), (leaver, leaver_id)) =
    (invited("clerk-{name}", :assessor), invited("left-{name}", :assessor))
  ((user, user_id), unlinked) = (invited(name), joined("new-{name}"))
  add_dealer(admin, name, "{name} repairs", Euros.units(5_000 + name.size * 100))
  _ = admin.send(moving(user_id, none, name.upper_ascii()))
  machine_id = add_machine(admin, "Aurora {name.size}")
  _ = admin.send(Server.machines.add(Model { name: "Brera {name.size}" }, machine_id))
  entered = Visit { ..sample_visit(machine_id, [element, probe]), customer: "Bar {name}" }
  id = user.send(Server.filing.send(entered))
  admin.send(Server.assessing.approve_rest(Seen.of(admin.send(Server.claims.one(id)).version)))
  admin.send(Server.assessing.settle(Seen.of(admin.send(Server.claims.one(id)).version)))
  _ = user.send(Server.filing.send(Visit { ..entered, serial: "A-200" }))
  moved = Visit {
    ..entered,
    installed_on: day("2026-04-{name.size.zero_pad(2)}"),
    visited_on: day("2027-02-26"),
  }

  _ = user.send(Server.filing.send(moved))
  _ = user.send(opening([pump, wand], id))

  // These only work once, so the others try them first, with the access that they have by now.
  add_dealer(admin, "{name[..4]}two", "{name} service", 60.00)
  change_part(admin, machine_id, probe, it => { it.minutes = 8 })
  Customer {
    people: [user],
    staff: [copy admin, copy clerk],  // They may see every user's data.
    staff_only: [
      "/_calls/people/*",
      "/_calls/dealers/*",
      "/_calls/setup/*",
      "/_calls/assessing/*",
      "/_calls/machines/* except {reading_machines}",
    ],
    refused: [
      (signed_out, "/_calls/account/my_name"),
      (clerk, only_for_admins),
      (unlinked, only_for_the_desk),
    ],
    leavers: [(leaver, admin.new_call(Server.people.set_disabled(leaver_id, true)))],
  }
}
