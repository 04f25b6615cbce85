// Adding a part to a machine's list, and editing or removing one.
import calls
import editing { Draft }
import text_search
import unicode
import widgets/combobox { MultiSelect, Option }
import widgets/dialog { Dialog }
import ../../share/parts { Part, PartDetails, PartId, Section }
import ../../src/machines
import ./layout { DialogButtons, Field }

pub view NewPartDialog(machine_id: Text, listed: List<Part>, on.close) {
  var draft = Draft<PartDetails>.blank()
  live search = step_search()

  <Dialog aria-label="New part" on.close={on.close()}>
    <form
      edits={edit @draft}
      key={machine_id}
      on.submit={
        if not @search.lets_save() { return }
        await Server.machines.add_part(machine_id, form)
        on.close()
      }
    >
      <h2>"New part"</h2>
      <PartFields details={edit @draft} others={listed} search={@search}/>
      <DialogButtons submit="Add" on.cancel={on.close()}/>
    </form>
  </Dialog>
}

pub view PartDialog(machine_id: Text, listed: List<Part>, part: Part, on.close) {
  // An earlier release may have saved a step twice, which would now be refused.
  var draft = Draft.of(part.details).preset((edit new) => {
    if not part.details.names_each_step_once() {
      new.behind.set(part.details.without_repeats().behind)
    }
  })

  live decision = calls.deciding_on(part)
  live search = step_search()

  <Dialog aria-label="Edit part" on.close={on.close()}>
    <form
      edits={edit @draft}
      key={part.id}
      on.submit={
        if not @search.lets_save() { return }
        await Server.machines.update_part(machine_id, part.id, form)
        on.close()
      }
    >
      <h2>"Edit part"</h2>
      <PartFields
        details={edit @draft}
        others={listed.filter(other => other.id != part.id)}
        search={@search}
      />
      <p class="muted">"Claims that have already been sent keep their prices and times."</p>
      <DialogButtons submit="Save" on.cancel={on.close()}>
        <button
          type="button"
          class="ghost danger apart"
          on.click={
            if await dialog.confirm(
              "Remove {part.label()}?",
              accept: "Remove it",
              is_destructive: true,
            ) {
              await Server.machines.remove_part(machine_id, @decision.seen)
            }
          }
        >
          "Remove"
        </button>
      </DialogButtons>
    </form>
  </Dialog>
}

// What's typed under "Must come off first". It isn't a step until it's picked, so saving would drop
// it.
helper step_search() {
  pub var typed = ""
  pub var has_stopped_save = false

  pub fn enter(text: Str) {
    @typed = text
    @has_stopped_save = false
  }

  pub fn lets_save() -> Bool {
    @has_stopped_save = not unicode.trim(@typed).is_empty()
    not @has_stopped_save
  }
}

view PartFields(edit details: Draft<PartDetails>, others: List<Part>, search: step_search) {
  <Field label="Part name" value={edit @details.name} required/>
  <div class="pair">
    <Field label="Part number" value={edit @details.number} required/>
    <label>
      "In section"
      <select value={edit @details.section}>
        for section in Section.all { <option value={section.name}>{section.label}</option> }
      </select>
    </label>
    <Field label="Price (€)" value={edit @details.price} inputmode="decimal" required/>
    <Field
      label="Minutes to remove and refit"
      value={edit @details.minutes}
      inputmode="numeric"
      required
    />
  </div>
  <PartPicker
    others={others}
    search={search}
    chosen={@details.behind.value() else []}
    on.change={@details.behind.set(value)}
  />
}

view PartPicker(
  others: List<Part>,
  chosen: List<PartId>,
  search: step_search,
  on.change: List<PartId>,
) {
  live wanted = unicode.trim(search.typed)
  live matches = others.filter(part => {
    text_search.contains(part.label(), @wanted)
      or text_search.contains("{part.details.name} {part.details.number}", @wanted)
  })

  <div class="stack tight">
    <label for="behind">"Must come off first"</label>
    <MultiSelect
      id="behind"
      chosen={chosen.map(id => option_for(others, id))}
      options={@matches.map(part => option_for(others, part.id))}
      aria-invalid={if search.has_stopped_save { "true" }}
      aria-describedby={if search.has_stopped_save { "unpicked" }}
      on.search={search.enter(value)}
      on.change={on.change(value.filter_map(option => option.value.to_int()))}
    />
    if search.has_stopped_save {
      <small id="unpicked" class="field-error" role="alert">
        "Choose the step from the list, or clear this text."
      </small>
    }
  </div>
}

fn option_for(listed: [Part], id: PartId) -> Option {
  Option { value: "{id}", label: parts.find(listed, id)?.label() else "A removed part" }
}
