import server/access_test { Customer }
import server/scenarios { anonymous }
import server/two_worlds
import ../share/machine { Model }
import ../share/parts { element, probe }
import ../share/visit { Visit }
import ./account { joined, signed_in }
import ./dealers { add_dealer }
import ./machines { add_machine, change_part }
import ./main { play }
import ./people { invited }
import ./saved_claim { sample_visit }
import ./filing

// This fails if a user can see or change what's another's, or use what's only for staff. It finds
// each export by itself, so keep it when you replace the example. If the app is meant to share
// something, list that here.
test "each route keeps users apart" with scenarios {
  set_time_limit(5m)
  access_test.run(play, set_up_users, [
    :shared("/_calls/account/join"),
    :shared("/_calls/reset/*"),
    :shared(reading_machines),
    :shared_input("/_calls/filing/*", "machine_id"),
  ])
}

// The test above lets a `:shared` route send anything. This one plays a scene twice, changing only
// a secret, and fails if any route then sends an outsider something different. Copy it for each
// thing that your app hides, such as a private title or a bid.
test "only an assessor can tell what a member's email address is" with scenarios {
  set_time_limit(5m)
  two_worlds.run(play, worlds => {
    (admin, (bo, _)) = (signed_in("admin"), invited("bo"))
    _ = worlds.secretly_either(
      owner: admin,
      outsiders: [bo, anonymous()],
      () => admin.post_call(Server.people.invite("Ann", "ann@example.com", :dealer)),
      () => admin.post_call(Server.people.invite("Ann", "amy@example.com", :dealer)),
    )
  })
}

const reading_machines =
  "/_calls/machines/list /_calls/machines/parts_list /_calls/machines/parts_to_tick"

// List what a lower role may use after `except`, so that a route that's added later is refused too.
const only_for_admins = """
  /_calls/people/* except /_calls/people/list /_calls/people/invite /_calls/people/withdraw
  /_calls/people/set_disabled /_calls/people/set_employer
  """

// This is called for each of two users, on one server. If the test can't make an export work, it
// prints a line to add here, and a release waits for that.
fn set_up_users(name: Str) -> Customer {
  (signed_out, admin) = (joined("old-{name}"), signed_in("admin"))
  expect signed_out.post("/_calls/sign_out", "").status() == 204
  ((clerk, _), (leaver, leaver_id)) =
    (invited("clerk-{name}", :assessor), invited("left-{name}", :assessor))
  add_dealer(admin, name, "{name} repairs", 50.00)
  machine_id = add_machine(admin, "Aurora {name.size}")
  change_part(admin, machine_id, probe, it => { it.minutes = 8 })
  _ = admin.send(Server.machines.add(Model { name: "Brera {name.size}" }, machine_id))
  (user, _) = invited(name, employer: name.upper_ascii())
  _ = user.send(Server.filing.send(Visit {
    ..sample_visit(machine_id, [element, probe]),
    customer: "Bar {name}",
  }))

  Customer {
    people: [user],
    staff: [copy admin, copy clerk],  // They may see every user's data.
    staff_only: [
      "/_calls/people/*",
      "/_calls/dealers/*",
      "/_calls/setup/*",
      "/_calls/assessing/*",
      "/_calls/machines/* except {reading_machines}",
    ],
    refused: [(signed_out, "/_calls/account/my_name"), (clerk, only_for_admins)],
    leavers: [(leaver, admin.new_call(Server.people.set_disabled(leaver_id, true)))],
  }
}
