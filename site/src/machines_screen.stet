// Every machine that the maker covers.
import icons { Icon }
import ../../src/machines { MachineSummary }
import ./layout { Shell }

view MachinesScreen() at "/" in Shell {
  live summaries = await Server.machines.list()

  <title>"Machines"</title>
  <header>
    <hgroup>
      <h1>"Machines"</h1><p>"Each has a parts list, with the prices and times that are paid."</p>
    </hgroup>
  </header>
  if @summaries.is_empty() { <p class="empty">"No machines have been listed yet."</p> }
  <div class="machines">
    for machine in @summaries { <MachineCard machine={machine}/> }
  </div>
}

view MachineCard(machine: MachineSummary) {
  <div class="card">
    <Icon name={icons.coffee}/>
    <h2>{machine.model.name}</h2>
    <p class="muted">
      "{machine.part_count.with_noun("part", "parts")} · {machine.model.warranty_months}-month warranty"
    </p>
  </div>
}
