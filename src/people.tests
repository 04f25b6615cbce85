import calls { ExportCall }
import test_tabs { open_tab }
import server/scenarios { TestClient, anonymous, checkpoint, wait }
import ../share/dealer { DealerDetails }
import ./account { mailed_code, signed_in }
import ./dealers { add_dealer }
import ./desk { Desk }
import ./machines
import ./main { play }
import ./pages { rows }
import ./people
import ./reset
import ./roles { Role }

// Returns someone whom the admin has invited, and their account's id.
pub fn invited(name: Str, role: Role = :dealer, employer: Text? = none) -> (TestClient, Text) {
  (admin, since) = (signed_in("admin"), checkpoint())
  admin.send(Server.people.invite(name, "{name.lower_ascii()}@example.com", role, employer))
  anonymous().send(Server.reset.set_password(mailed_code(name, since), "a-password"))
  (signed_in(name), id_of(admin, name))
}

pub fn moving(id: Str, from: Text?, to: Text?) -> ExportCall<Employment> {
  Server.people.set_employer(
    id,
    Edit.of(Employment { employer: from }, Employment { employer: to }),
  )
}

pub fn id_of(staff: TestClient, name: Str) -> Text {
  everyone = staff.send(Server.people.list())
  copy (everyone.first_where(it => it.email == "{name.lower_ascii()}@example.com")
    else panic("not listed")).id
}

test "an admin invites someone as an assessor, demotes them, and disables them"
    with scenarios, test_tabs {
  play(() => {
    (office, since) = (signed_in("admin").open_tab("/account"), checkpoint())
    office.click("People")
    office.click("Invite someone")
    office.type("Their name", "ann")
    office.type("Their email", "ann@example.com")
    office.type("Their role", "assessor")
    office.click("Invite")
    anonymous().send(Server.reset.set_password(mailed_code("ann", since), "a-password"))

    ann = signed_in("ann")
    expect ann.send(Server.people.list()).size == 2
    office.click("Change ann@example.com")
    office.click("Make dealer")
    expect ann.send(Server.people.list()) fails e and e.kind is :forbidden
    office.click("Change ann@example.com")
    office.click("Disable")
    expect ann.send(Server.people.list()) fails e and e.kind is :signed_out
  })
}

test "an assessor can't give a role, or change their equals or an admin" with scenarios {
  play(() => {
    ((ann, _), _) = (invited("ann", :assessor), invited("bo", :assessor))
    inviting = Server.people.invite("cy", "cy@example.com", :assessor)
    expect ann.send(inviting) fails e and e.kind is :forbidden
    for person in ann.send(Server.people.list()) {
      expect ann.send(Server.people.set_disabled(person.id, true)) fails e and e.kind is :forbidden
    }
  })
}

test "only an admin invites a dealer's person" with scenarios {
  play(() => {
    (desk, admin, since) = (Desk(), signed_in("admin"), checkpoint())
    everyone = admin.send(Server.people.list())
    inviting = Server.people.invite("Ida", "ida2@example.com", :dealer, each(some("ROS"), none))
    expect desk.ida.send(inviting) fails e and e.kind is :forbidden
    wait(1m)
    expect since.outgoing_calls("MAIL").is_empty() and admin.send(Server.people.list()) == everyone

    admin.send(inviting)
    expect not mailed_code("ida2", since).is_empty()
  })
}

test "only an admin moves someone to another dealer, or to none" with scenarios {
  play(() => {
    (desk, to) = (Desk(), each(some(Text("BER")), none))
    expect desk.ida.send(moving(desk.ann_id, "ROS", to)) fails e and e.kind is :forbidden
    expect desk.ann.send(Server.account.my_employer()) == "Rossi"
    _ = signed_in("admin").send(moving(desk.ann_id, "ROS", to))
    expect desk.ann.send(Server.account.my_employer()) == to.map(_ => Text("Berg"))
  })
}

test "an assessor changes a rate and disables a dealer's person, but can't let them back in"
    with scenarios {
  play(() => {
    desk = Desk()
    rossi = DealerDetails { name: "Rossi", town: "Turin", hourly_rate: 50.00 }
    raise = Edit.of(rossi, DealerDetails { ..rossi, hourly_rate: 55.00 })
    expect desk.ida.send(Server.dealers.update("ROS", raise)).hourly_rate == 55.00
    desk.ida.send(Server.people.set_disabled(desk.ann_id, true))
    expect desk.ann.send(Server.machines.list()) fails e and e.kind is :signed_out

    enabling = Server.people.set_disabled(desk.ann_id, false)
    expect desk.ida.send(enabling) fails e and e.kind is :forbidden
    signed_in("admin").send(enabling)
    expect signed_in("ann").send(Server.account.my_employer()) == "Rossi"
  })
}

test "an assessor is only offered what they may do" with scenarios, test_tabs {
  play(() => {
    (desk, admin) = (Desk(), signed_in("admin"))
    admin.send(Server.people.invite("Cy", "cy@example.com", :dealer, "ROS"))
    tab = desk.ida.open_tab("/people")
    expect not tab.is_visible("Invite someone")
    tab.click("Change ann@example.com")
    expect tab.texts(test_tabs.role(:menuitem)) == ["Disable"]
    tab.click("Disable")
    expect not tab.is_visible("Change ann@example.com")

    tab.click("Change cy@example.com")
    tab.click("Withdraw invitation")
    expect rows(tab, "People").size == 4

    office = admin.open_tab("/people")
    office.click("Change ann@example.com")
    expect office.texts(test_tabs.role(:menuitem))
      == ["Change dealer", "Make assessor", "Make admin", "Enable"]
  })
}

test "an admin can disable another, even the first, but not themselves" with scenarios {
  play(() => {
    ((ann, ann_id), first) = (invited("ann", :admin), signed_in("admin"))
    ann.send(Server.people.set_disabled(id_of(ann, "admin"), true))
    expect first.send(Server.people.list()) fails e and e.kind is :signed_out
    expect ann.send(Server.people.set_disabled(ann_id, true)) fails e and e.kind is :forbidden
  })
}

test "someone sees nothing until an admin links them to a dealer" with scenarios, test_tabs {
  play(() => {
    (admin, (ann, ann_id)) = (signed_in("admin"), invited("ann"))
    add_dealer(admin, "ROS", "Rossi", 50.00)
    expect ann.open_tab("/")
      .is_visible("Your account isn't linked to a dealer. Ask an admin to link it.")
    expect ann.send(Server.machines.list()) fails e and e.kind is :forbidden
    expect ann.send(moving(ann_id, none, "ROS")) fails e and e.kind is :forbidden
    expect admin.send(moving(ann_id, none, "BER")) fails e
      and e.message == "There's no such dealer."

    office = admin.open_tab("/people")
    expect rows(office, "People")[1] == "ann | ann@example.com | Dealer | No dealer"
    office.click("Change ann@example.com")
    office.click("Change dealer")
    office.type("Dealer they work for", "Rossi")
    office.click("Save")
    expect rows(office, "People")[1] == "ann | ann@example.com | Dealer | Rossi"
    expect ann.send(Server.machines.list()).is_empty()
  })
}

test "someone who becomes an assessor stops working for their dealer" with scenarios {
  play(() => {
    admin = signed_in("admin")
    add_dealer(admin, "ROS", "Rossi", 50.00)
    (_, ann_id) = invited("ann", employer: "ROS")
    admin.send(Server.people.set_role(ann_id, :assessor))
    expect admin.send(moving(ann_id, none, "ROS")) fails e
      and e.message == "An assessor can't work for a dealer."
    admin.send(Server.people.set_role(ann_id, :dealer))
    expect signed_in("ann").send(Server.machines.list()) fails e and e.kind is :forbidden
  })
}

test "a dialog that was left open doesn't give back a dealer's claims" with scenarios, test_tabs {
  play(() => {
    admin = signed_in("admin")
    add_dealer(admin, "ROS", "Rossi", 50.00)
    ((ann, _), (ida, _)) = (invited("ann", employer: "ROS"), invited("ida", :admin))
    (first, second) = (ida.open_tab("/people"), admin.open_tab("/people"))
    for tab in [first, second] {
      tab.click("Change ann@example.com")
      tab.click("Change dealer")
    }

    second.type("Dealer they work for", "None")
    second.click("Save")
    first.click("Save")
    expect ann.send(Server.machines.list()) fails e and e.kind is :forbidden
  })
}
