// Where either side opens an adjustment of a settled claim.
import drafts
import editing { Draft }
import router
import text_search
import ../../share/parts { Part, PartId }
import ../../share/ruling { Ruling }
import ../../share/standing { may_name }
import ../../share/statement { Statement }
import ../../src/adjusting { Choices, Request }
import ./formats { euros }
import ./layout { Shell }
import ./statement_views { Totals }

view AdjustScreen(id: Text) at "/claims/{id}/adjust" in Shell {
  live choices = await Server.adjusting.choices(id)
  var draft = Draft<Request>.blank()
  live ticked: List<PartId> = @draft.named.value() else []
  live estimate =
    Statement.of_adjustment(@choices.earlier, @choices.steps, @ticked, Map(), @choices.hourly_rate)

  <title>"Adjust {id}"</title>
  <hgroup>
    <h1>"Adjust {id}"</h1>
    <p>"The claim stays as it is. The adjustment pays the difference, and can't be edited."</p>
  </hgroup>
  if @choices.refusal is some(reason) { <p class="alert warning">{reason}</p> }
  <form
    edits={edit @draft}
    key={id}
    on.submit={
      opened = await Server.adjusting.open(id, form)
      form.reset()
      router.push("/claims/{opened}")
    }
  >
    <drafts.Autosave name="adjustment"/>
    <div class="with-aside">
      <div class="stack roomy">
        <div><label>"Reason" <textarea value={edit @draft.reason} required></textarea></label></div>
        <PartTicks request={edit @draft} choices={@choices}/>
      </div>
      <aside class="receipt stack">
        <h2>"Estimate"</h2>
        <Totals statement={@estimate} total_label="Difference"/>
        <small class="muted">
          "A ticked part counts as reversed, or as approved if it was forgotten."
        </small>
        <div class="stack tight">
          <button class="primary" disabled={@choices.refusal is not none}>"Open adjustment"</button>
          <button
            type="button"
            class="ghost"
            on.click={
              form.reset()
              router.push("/claims/{id}")
            }
          >
            "Cancel"
          </button>
        </div>
      </aside>
    </div>
  </form>
}

const groups: List<Text> = ["Refused", "Approved", "Not claimed"]

table group_of(ruling: Ruling?) -> Str {
  some(:refused(_)) => "Refused"
  some(:approved)   => "Approved"
  none              => "Not claimed"
}

view PartTicks(edit request: Draft<Request>, choices: Choices) {
  var search = ""
  live offered = choices.steps
    .filter(part => may_name(choices.opener, choices.earlier.rulings.get(part.id)))
    .filter(part => not choices.repeats.has(part.id))
  live ids = @offered.map(part => some(part.id))
  live matches = @offered.filter(
    part => text_search.contains("{part.details.name} {part.details.number}", @search.trim())
  )

  <div class="stack">
    <div class="row" tabindex="-1" form-part={edit @request.named}>
      <h2>"Parts to adjust"</h2>
      // Enter would otherwise open the adjustment.
      <input
        class="end find-part"
        type="search"
        aria-label="Find a part"
        placeholder="Find a part"
        value={edit @search}
        on.keydown.enter.prevent={}
      />
    </div>
    // Such a part has no box, so it needs another way to be unticked.
    if @request.named.any(tick => not @ids.has(tick.value())) {
      <div class="alert warning row">
        <span>"A ticked part can no longer be adjusted."</span>
        <button
          type="button"
          class="small"
          on.click={@request.named.retain(tick => @ids.has(tick.value()))}
        >
          "Untick it"
        </button>
      </div>
    }
    if @matches.is_empty() { <p class="empty">"No parts were found."</p> }
    <div class="ticks">
      for group in groups {
        found = @matches.filter(part => group_of(choices.earlier.rulings.get(part.id)) == group)
        if found.is_empty() { continue }
        <fieldset>
          <legend>{group}</legend>
          for part in found {
            <label>
              <input
                type="checkbox"
                aria-label={part.label()}
                value={part.id}
                checked={edit @request.named}
              />
              <span>"{part.details.name} " <small>{part.details.number}</small></span>
              <span class="number">{euros(part.details.price)}</span>
            </label>
          }
        </fieldset>
      }
    </div>
  </div>
}
