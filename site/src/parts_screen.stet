// One machine's parts list. Dealers read it, and assessors keep it.
import fields
import icons { Icon }
import extra/data_table { DataTable, actions_column, column }
import ../../share/parts { Part, PartId, Parts }
import ../../share/values { Euros }
import ../../src/account
import ../../src/machines
import ./formats { euros, minutes_text }
import ./layout { EditButton, Shell }
import ./machine_dialogs { MachineDialog }
import ./part_dialogs { NewPartDialog, PartDialog }

view PartsScreen(id: Text) at "/machines/{id}" in Shell {
  live machine = await Server.machines.parts_list(id)
  live may_edit = await Server.account.is_assessor()
  var is_renaming = false
  var is_adding = false
  var edited_id: PartId? = none

  <title>{@machine.model.name}</title>
  <header>
    <hgroup>
      <h1>{@machine.model.name}</h1>
      <p>
        "{@machine.model.warranty_months}-month warranty. A part's full time includes all that has to come off first."
      </p>
    </hgroup>
    if @may_edit {
      <button class="ghost" on.click={@is_renaming = true}>"Edit machine"</button>
      <button class="primary" on.click={@is_adding = true}>
        <Icon name={icons.plus}/>"Add a part"
      </button>
    }
  </header>
  <PartsTable listed={@machine.parts} may_edit={@may_edit} on.choose={@edited_id = value}/>
  if @is_renaming {
    <MachineDialog id={id} model={@machine.model} on.close={@is_renaming = false}/>
  }
  if @is_adding {
    <NewPartDialog machine_id={id} listed={@machine.parts} on.close={@is_adding = false}/>
  }
  if @machine.parts.first_where(it => it.id == @edited_id) is some(part) {
    <PartDialog machine_id={id} listed={@machine.parts} part={part} on.close={@edited_id = none}/>
  }
}

data PartRow {
  id: PartId,
  label: Text,
  name: Text,
  number: Text,
  section: Text,
  behind: Text,
  minutes: Int,
  full_minutes: Int,
  price: Euros,
}

PartRow is fields.Fields

fn PartRow.new(listed: Parts, part: Part) -> PartRow {
  PartRow {
    id: part.id,
    label: part.label(),
    name: part.details.name,
    number: part.details.number,
    section: part.details.section.label,
    behind: listed.filter(other => part.is_behind(other.id)).map(other => other.label()).join(", "),
    minutes: part.details.minutes,
    full_minutes: parts.steps_for(listed, [part.id]).sum(step => step.details.minutes),
    price: part.details.price,
  }
}

view PartsTable(listed: Parts, may_edit: Bool, on.choose: PartId) {
  live columns = [
    column("name", "Part"),
    column("number", "Number"),
    column("section", "Section", filter: true),
    column("behind", "Comes off first", cell_class: "wrap", searchable: false),
    column("minutes", "Own time"),
    column("full_minutes", "Full time"),
    column("price", "Price"),
    actions_column("Edit"),
  ].filter(it => may_edit or not it.is_actions)
  live rows = listed.map(part => PartRow(listed, part))
  live table = data_table.table(@rows, row => "{row.id}", @columns, default_sort: "number")

  <DataTable table={@table} label="Parts" empty="This machine has no parts yet.">
    view cell(row, field) {
      match field {
        "minutes" => "{minutes_text(row.minutes)}"
        "full_minutes" => "{minutes_text(row.full_minutes)}"
        "price" => "{euros(row.price)}"
        "actions" => <EditButton what={row.label} on.click={on.choose(row.id)}/>
        else => "{@table.cell_text(row, field)}"
      }
    }
  </DataTable>
}
