// The assessor's list of accounts. For anyone else the query is refused, and they get the error
// page.
import icons { Icon }
import extra/data_table { DataTable, actions_column, column }
import widgets/menus { Menu, MenuItem }
import ../../src/account
import ../../src/people { Person }
import ../../src/roles { Role }
import ./layout { Shell }
import ./people_dialogs { EmployerDialog, InviteDialog }
import ../../src/dealers

view PeopleScreen() at "/people" in Shell {
  live everyone = await Server.people.list()
  live dealers = await Server.dealers.list()
  live is_admin = await Server.account.is_admin()
  live columns = [
    column("name", "Name"),
    column("email", "Email"),
    column("role", "Role", filter: true),
    column("employer", "Works for"),
    actions_column("Change"),
  ]
  live table = data_table.table(@everyone, person => person.id, @columns, default_sort: "name")
  var is_inviting = false
  var moving_id: Text? = none

  <title>"People"</title>
  <header>
    <hgroup>
      <h1>"People"</h1>
      <p>
        "Those who work for the same dealer share its claims."
        if not @is_admin {
          " Ask an admin to invite someone, change their dealer or enable them."
        }
      </p>
    </hgroup>
    if @is_admin {
      <button class="primary" on.click={@is_inviting = true}>
        <Icon name={icons.plus}/>"Invite someone"
      </button>
    }
  </header>
  <DataTable table={@table} label="People">
    view cell(person, field) {
      match field {
        "name" => <PersonName person={person}/>
        "employer"
          if person.role is :dealer and person.employer is none => <span class="badge warning">
            "No dealer"
          </span>
        "actions" => if person.may_change
            and (@is_admin or not person.is_disabled or person.is_invited) {
          <PersonMenu person={person} is_admin={@is_admin} on.move={@moving_id = person.id}/>
        }
        else => "{@table.cell_text(person, field)}"
      }
    }
  </DataTable>
  if @is_inviting {
    <InviteDialog dealers={@dealers} on.close={@is_inviting = false}/>
  }
  if @everyone.first_where(it => it.id == @moving_id) is some(person) {
    <EmployerDialog person={person} dealers={@dealers} on.close={@moving_id = none}/>
  }
}

view PersonName(person: Person) {
  <span class="row">
    {person.name}
    if person.is_invited { <span class="badge">"Invited"</span> }
    if person.is_disabled { <span class="badge danger">"Disabled"</span> }
  </span>
}

view PersonMenu(person: Person, is_admin: Bool, on.move) {
  <Menu class="ghost icon small" aria-label="Change {person.email}">
    view label() { <Icon name={icons.ellipsis}/> }
    if is_admin and person.role is :dealer {
      <MenuItem on.click={on.move()}>"Change dealer"</MenuItem>
    }
    for role in Role.all.filter(it => is_admin and it != person.role) key role {
      <MenuItem on.click={Server.people.set_role(person.id, role)}>"Make {role.name}"</MenuItem>
    }
    if is_admin or not person.is_disabled {
      <MenuItem on.click={Server.people.set_disabled(person.id, not person.is_disabled)}>
        if person.is_disabled { "Enable" } else { "Disable" }
      </MenuItem>
    }
    if person.is_invited {
      <MenuItem on.click={Server.people.withdraw(person.id)}>"Withdraw invitation"</MenuItem>
    }
  </Menu>
}
