// Every machine that the maker covers.
import icons { Icon }
import ../../src/account
import ../../src/machines { MachineSummary }
import ./layout { Shell }
import ./machine_dialogs { NewMachineDialog }

view MachinesScreen() at "/machines" in Shell {
  live summaries = await Server.machines.list()
  live may_edit = await Server.account.is_assessor()
  var is_adding = false

  <title>"Machines"</title>
  <header>
    <hgroup>
      <h1>"Machines"</h1><p>"Each has a parts list, with the prices and times that are paid."</p>
    </hgroup>
    if @may_edit {
      <button class="primary" on.click={@is_adding = true}>
        <Icon name={icons.plus}/>"Add a machine"
      </button>
    }
  </header>
  if @summaries.is_empty() {
    <div class="empty">
      <p>"No machines have been listed yet."</p>
      if @may_edit {
        <button on.click={_ = await Server.machines.add_example()}>
          "Load a made-up one to try"
        </button>
      }
    </div>
  }
  <div class="machines">
    for machine in @summaries { <MachineCard machine={machine}/> }
  </div>
  if @is_adding {
    <NewMachineDialog others={@summaries} on.close={@is_adding = false}/>
  }
}

view MachineCard(machine: MachineSummary) {
  <a class="card" href="/machines/{machine.id}">
    <Icon name={icons.coffee}/>
    <h2>{machine.model.name}</h2>
    <p class="muted">
      "{machine.part_count.with_noun("part", "parts")} · {machine.model.warranty_months}-month warranty"
    </p>
  </a>
}
