// An admin's dialogs: inviting someone, and saying which dealer they work for.
import editing { Draft }
import widgets/dialog { Dialog }
import widgets/toasts
import ../../src/dealers { ListedDealer }
import ../../src/people { Employment, Person }
import ../../src/roles { Role }
import ./layout { DialogButtons, Field }

pub view InviteDialog(dealers: List<ListedDealer>, on.close) {
  var is_dealer = true

  <Dialog aria-label="Invitation" on.close={on.close()}>
    <form
      on.submit={
        await Server.people.invite(form)
        toasts.show("The invitation is on its way.", kind: :success)
        on.close()
      }
    >
      <h2>"Invitation"</h2>
      <Field label="Their name" name="name" required autocomplete="off"/>
      <Field label="Their email" name="email" type="email" required autocomplete="off"/>
      <label>
        "Their role"
        <select name="role" on.change={@is_dealer = value == Role.dealer.name}>
          for role in Role.all key role {
            <option value={role}>{role.name}</option>
          }
        </select>
      </label>
      if not @is_dealer {
        <p class="muted">"An admin can demote or disable any other admin, including you."</p>
      }
      <label>
        "Dealer they work for"
        <select name="employer" required disabled={not @is_dealer}>
          <DealerOptions dealers={dealers}/>
        </select>
      </label>
      <DialogButtons submit="Invite" on.cancel={on.close()}/>
    </form>
  </Dialog>
}

pub view EmployerDialog(person: Person, dealers: List<ListedDealer>, on.close) {
  var draft = Draft.of(Employment { employer: person.employer_code })

  <Dialog aria-label="Their dealer" on.close={on.close()}>
    <form
      edits={edit @draft}
      key={person.id}
      on.submit={
        await Server.people.set_employer(person.id, form)
        on.close()
      }
    >
      <h2>{person.name}</h2>
      <label>
        "Dealer they work for"
        <select value={edit @draft.employer}><DealerOptions dealers={dealers}/></select>
      </label>
      <p class="muted">
        "They'll see all of this dealer's claims. Those that they've already sent stay where they are."
      </p>
      <DialogButtons submit="Save" on.cancel={on.close()}/>
    </form>
  </Dialog>
}

view DealerOptions(dealers: List<ListedDealer>) {
  <option value="">"None"</option>
  for dealer in dealers {
    <option value={dealer.code}>{dealer.details.name}</option>
  }
}
