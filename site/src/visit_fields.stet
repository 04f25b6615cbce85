// A visit's fields and its parts to tick, beside an estimate that follows them.
import editing { Draft }
import ../../share/installation { moved_date }
import ../../share/parts { Part, PartId, Section }
import ../../share/payment { HourlyRate }
import ../../share/statement { Statement }
import ../../share/visit { Visit }
import ../../src/machines { MachineSummary }
import ../../src/on_record
import ./background_views { MovedDateNotice }
import ./filled_date { FilledInDate }
import ./formats { euros, minutes_text }
import ./layout { Field }
import ./part_ticks { PartBox, PartGroup, PartTicks }
import ./statement_views { Totals }

// `own_id` is the claim that's being corrected, if any. `on.choose` runs when the person has
// changed the machine or a tick. The children are the form's buttons.
pub view VisitFields(
  edit entered: Draft<Visit>,
  models: List<MachineSummary>,
  rate: HourlyRate,
  own_id: Str = "",
  on.choose,
  children: view(),
) {
  live offered = Server.machines.parts_to_tick(@entered.machine_id.text())
  live ticked: List<PartId> = @entered.replaced.value() else []

  <div class="with-aside">
    <div class="stack roomy">
      <VisitDetails entered={edit @entered} models={models} own_id={own_id}>
        <div>
          <label>
            "Machine"
            // The same id means another part on another machine, so the ticks can't be kept.
            <select
              value={edit @entered.machine_id}
              on.change={
                @entered.replaced.clear()
                on.choose()
              }
            >
              <option value="">"Choose…"</option>
              for machine in models { <option value={machine.id}>{machine.model.name}</option> }
            </select>
          </label>
        </div>
      </VisitDetails>
      if @entered.machine_id.value() is not none and @offered is some(listed) {
        <PartTicks
          heading="Parts replaced"
          groups={by_section(listed)}
          ticked={@ticked}
          form-part={edit @entered.replaced}
          stray_warning="A ticked part is no longer on this machine's list."
          on.untick={
            @entered.replaced.retain(tick => not value.any(id => tick.value() == id))
            on.choose()
          }
        >
          view box(part) {
            <PartBox part={part} checked={edit @entered.replaced} on.change={on.choose()}/>
          }
        </PartTicks>
      } else {
        <div>
          <p class="empty" form-part={edit @entered.replaced}>
            "Choose a machine to see its parts."
          </p>
        </div>
      }
    </div>
    <aside class="receipt stack">
      <h2>"Estimate"</h2>
      <Estimate statement={Statement(@offered else [], @ticked, Map(), rate)}/>
      <div class="stack tight">children()</div>
    </aside>
  </div>
}

fn by_section(listed: [Part]) -> List<PartGroup> {
  Section.all.map(section => PartGroup {
    heading: section.label,
    parts: listed.filter(part => part.details.section == section),
  })
}

// The children are the field for choosing a machine.
view VisitDetails(
  edit entered: Draft<Visit>,
  models: List<MachineSummary>,
  own_id: Str,
  children: view(),
) {
  live answer =
    Server.on_record.of_machine(@entered.machine_id.text(), @entered.serial.value() else "", own_id)
  live recorded = @answer else none

  <div class="pair">
    children()
    <Field label="Serial number" value={edit @entered.serial} required autocomplete="off"/>
    if own_id.is_empty() {
      <FilledInDate
        field={edit @entered.installed_on}
        machine="{@entered.machine_id.text()} {@entered.serial.text()}"
        offered={@recorded?.installed_on}
      />
    } else {
      <Field label="Installed on" type="date" value={edit @entered.installed_on} required/>
    }
    <Field label="Date of visit" type="date" value={edit @entered.visited_on} required/>
    <Field label="Customer" value={edit @entered.customer} required/>
    <div>
      <label>"Fault found" <textarea value={edit @entered.fault} required></textarea></label>
    </div>
  </div>
  if @recorded is some(recorded)
      and @entered.installed_on.value() is some(installed_on)
      and models.first_where(it => it.id == @entered.machine_id.text()) is some(machine)
      and moved_date(
        recorded,
        installed_on,
        machine.model.warranty_months,
        @entered.visited_on.value(),
      ) is some(moved) {
    <MovedDateNotice moved={moved}/>
  }
}

view Estimate(statement: Statement) {
  if statement.steps.is_empty() { <p class="muted">"Tick the parts that you replaced."</p> }
  <ol class="steps">
    for step in statement.steps {
      <li>
        "{step.label} "
        if step.needed_by.size > 1 {
          <span class="badge primary">"shared by {step.needed_by.size} "</span>
        }
        <span class="number">{minutes_text(step.minutes)}</span>
      </li>
    }
  </ol>
  <Totals statement={statement} total_label="If approved"/>
}
