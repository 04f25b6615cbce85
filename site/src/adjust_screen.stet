// Where either side opens an adjustment of a settled claim.
import drafts
import editing { Draft }
import router
import ../../share/parts { Part, PartId }
import ../../share/ruling { Ruling }
import ../../share/statement { Statement }
import ../../src/adjusting { Choices, Request }
import ./layout { Shell }
import ./part_ticks { PartBox, PartGroup, PartTicks }
import ./statement_views { Totals }

view AdjustScreen(id: Text) at "/claims/{id}/adjust" in Shell {
  live choices = await Server.adjusting.choices(id)
  var draft = Draft<Request>.blank()
  live ticked: List<PartId> = @draft.named.value() else []
  live estimate =
    Statement.of_adjustment(@choices.earlier, @choices.steps, @ticked, Map(), @choices.hourly_rate)

  <title>"Adjust {id}"</title>
  <hgroup>
    <h1>"Adjust {id}"</h1>
    <p>"The claim stays as it is. The adjustment pays the difference, and can't be edited."</p>
  </hgroup>
  if @choices.refusal is some(reason) { <p class="alert warning">{reason}</p> }
  <form
    edits={edit @draft}
    key={id}
    on.submit={
      opened = await Server.adjusting.open(id, form)
      form.reset()
      router.push("/claims/{opened}")
    }
  >
    <drafts.Autosave name="adjustment"/>
    <div class="with-aside">
      <div class="stack roomy">
        <div><label>"Reason" <textarea value={edit @draft.reason} required></textarea></label></div>
        <PartTicks
          heading="Parts to adjust"
          groups={by_ruling(@choices)}
          ticked={@ticked}
          form-part={edit @draft.named}
          stray_warning="A ticked part can no longer be adjusted."
          on.untick={@draft.named.retain(tick => not value.any(id => tick.value() == id))}
        >
          view box(part) { <PartBox part={part} checked={edit @draft.named}/> }
        </PartTicks>
      </div>
      <aside class="receipt stack">
        <h2>"Estimate"</h2>
        <Totals statement={@estimate} total_label="Difference"/>
        <small class="muted">
          "A ticked part counts as reversed, or as approved if it was forgotten."
        </small>
        <div class="stack tight">
          <button class="primary" disabled={@choices.refusal is not none}>"Open adjustment"</button>
          <button
            type="button"
            class="ghost"
            on.click={
              form.reset()
              router.push("/claims/{id}")
            }
          >
            "Cancel"
          </button>
        </div>
      </aside>
    </div>
  </form>
}

fn by_ruling(choices: Choices) -> List<PartGroup> {
  rulings = choices.earlier.rulings
  offered = choices.steps.filter(part => choices.offered.has(part.id))
  headings.map(heading => PartGroup {
    heading,
    parts: offered.filter(part => heading_for(rulings.get(part.id)) == heading),
  })
}

const headings: List<Text> = ["Refused", "Approved", "Not claimed"]

table heading_for(ruling: Ruling?) -> Str {
  some(:refused(_)) => "Refused"
  some(:approved)   => "Approved"
  none              => "Not claimed"
}
