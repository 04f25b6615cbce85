// Adding a machine, and changing its name or its warranty.
import editing { Draft }
import router
import widgets/dialog { Dialog }
import ../../share/machine { Model }
import ../../src/machines { MachineSummary }
import ./layout { DialogButtons, Field }

pub view NewMachineDialog(others: List<MachineSummary>, on.close) {
  <Dialog aria-label="New machine" on.close={on.close()}>
    <form
      on.submit={
        id = await Server.machines.add(form)
        router.push("/machines/{id}")
      }
    >
      <h2>"New machine"</h2>
      <Field label="Model name" name="name" required autocomplete="off"/>
      <Field
        label="Warranty (months)"
        name="warranty_months"
        value="24"
        inputmode="numeric"
        required
      />
      <label>
        "Parts list"
        <select name="copy_of">
          <option value="">"Start with an empty one"</option>
          for other in others {
            <option value={other.id}>"Copy from {other.model.name}"</option>
          }
        </select>
      </label>
      <DialogButtons submit="Add" on.cancel={on.close()}/>
    </form>
  </Dialog>
}

pub view MachineDialog(id: Text, model: Model, on.close) {
  var draft = Draft.of(model)

  <Dialog aria-label="Machine details" on.close={on.close()}>
    <form
      edits={edit @draft}
      key={id}
      on.submit={
        await Server.machines.update(id, form)
        on.close()
      }
    >
      <h2>"Machine details"</h2>
      <Field label="Model name" value={edit @draft.name} required/>
      <Field
        label="Warranty (months)"
        value={edit @draft.warranty_months}
        inputmode="numeric"
        required
      />
      <DialogButtons submit="Save" on.cancel={on.close()}/>
    </form>
  </Dialog>
}
