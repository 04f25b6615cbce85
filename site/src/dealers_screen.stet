// The assessor's list of dealers and their rates.
import editing { Draft }
import icons { Icon }
import extra/data_table { DataTable, actions_column, column }
import widgets/dialog { Dialog }
import ../../src/account
import ../../src/dealers { ListedDealer }
import ./formats { euros }
import ./layout { DialogButtons, EditButton, Field, Shell }

view DealersScreen() at "/dealers" in Shell {
  live listed = await Server.dealers.list()
  live is_admin = await Server.account.is_admin()
  live columns = [
    column("details.name", "Dealer"),
    column("code", "Code"),
    column("details.town", "Town"),
    column("details.hourly_rate", "Hourly rate"),
    actions_column("Edit"),
  ]
  live table =
    data_table.table(@listed, dealer => dealer.code, @columns, default_sort: "details.name")
  var is_adding = false
  var edited_code: Text? = none

  <title>"Dealers"</title>
  <header>
    <hgroup>
      <h1>"Dealers"</h1>
      if @is_admin {
        <p>"Add a dealer here, and then " <a href="/people">"invite its people"</a> "."</p>
      } else {
        <p>"Add a dealer here, and then ask an admin to invite its people."</p>
      }
    </hgroup>
    <button class="primary" on.click={@is_adding = true}>
      <Icon name={icons.plus}/>"Add a dealer"
    </button>
  </header>
  <DataTable table={@table} label="Dealers" empty="There are no dealers yet.">
    view cell(dealer, field) {
      match field {
        "details.hourly_rate" => "{euros(dealer.details.hourly_rate)}"
        "actions" => <EditButton what={dealer.details.name} on.click={@edited_code = dealer.code}/>
        else => "{@table.cell_text(dealer, field)}"
      }
    }
  </DataTable>
  if @is_adding { <NewDealerDialog on.close={@is_adding = false}/> }
  if @listed.first_where(it => it.code == @edited_code) is some(dealer) {
    <DealerDialog dealer={dealer} on.close={@edited_code = none}/>
  }
}

view NewDealerDialog(on.close) {
  <Dialog aria-label="New dealer" on.close={on.close()}>
    <form
      on.submit={
        await Server.dealers.add(form)
        on.close()
      }
    >
      <h2>"New dealer"</h2>
      <Field label="Name" name="name" required autocomplete="off"/>
      <Field label="Based in" name="town" required autocomplete="off"/>
      <Field label="Code for claim numbers" name="code" placeholder="ROS, as in ROS-0001" required/>
      <Field label="Hourly rate (€)" name="hourly_rate" inputmode="decimal" required/>
      <DialogButtons submit="Add" on.cancel={on.close()}/>
    </form>
  </Dialog>
}

view DealerDialog(dealer: ListedDealer, on.close) {
  var draft = Draft.of(dealer.details)

  <Dialog aria-label="Edit dealer" on.close={on.close()}>
    <form
      edits={edit @draft}
      key={dealer.code}
      on.submit={
        await Server.dealers.update(dealer.code, form)
        on.close()
      }
    >
      <h2>"Edit {dealer.code}"</h2>
      <Field label="Name" value={edit @draft.name} required/>
      <Field label="Based in" value={edit @draft.town} required/>
      <Field label="Hourly rate (€)" value={edit @draft.hourly_rate} inputmode="decimal" required/>
      <p class="muted">"Claims that have already been sent keep their rate."</p>
      <DialogButtons submit="Save" on.cancel={on.close()}/>
    </form>
  </Dialog>
}
