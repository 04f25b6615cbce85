// Where a dealer enters a visit, or corrects one.
import calls { Edit }
import drafts
import editing { Draft }
import router
import ../../share/visit { Visit }
import ../../src/claims
import ../../src/filing
import ../../src/machines
import ./layout { Shell }
import ./own_ticks { own_ticks, put_ticks, stop_to_check }
import ./visit_fields { VisitFields }

view NewClaimScreen() at "/claims/new" in Shell {
  live rate = await Server.filing.my_rate()
  live models = await Server.machines.list()
  var draft = Draft<Visit>.blank()

  <title>"New claim"</title>
  <hgroup>
    <h1>"New claim"</h1><p>"Put all the parts from one visit to one machine on the same claim."</p>
  </hgroup>
  if @models.is_empty() {
    <p class="alert warning">"You can't claim until the assessor has listed a machine."</p>
  }
  <form
    edits={edit @draft}
    key={1}
    on.submit={
      id = await Server.filing.send(form)
      form.reset()
      router.push("/claims/{id}")
    }
  >
    <drafts.Autosave name="new claim"/>
    <VisitFields entered={edit @draft} models={@models} rate={@rate}>
      <button class="primary">"Send claim"</button>
      <button
        type="button"
        class="ghost"
        on.click={
          form.reset()
          router.push("/")
        }
      >
        "Discard"
      </button>
    </VisitFields>
  </form>
}

view CorrectionScreen(id: Text) at "/claims/{id}/correct" in Shell {
  live shown = await Server.claims.one(id)
  live rate = await Server.filing.my_rate()
  live models = await Server.machines.list()
  var draft = Draft.of(@shown.visit)
  live ticks =
    own_ticks("/claims/{id}/correct", @shown.visit, @draft, on.mend: put_ticks(edit @draft, value))

  <title>"Correct {id}"</title>
  <hgroup>
    <h1>"Correct {id}"</h1><p>"A corrected claim takes today's prices, times and rate."</p>
  </hgroup>
  if @shown.amend_refusal is some(reason) { <p class="alert warning">{reason}</p> }
  <form
    edits={edit @draft}
    key={id}
    on.submit={
      if @ticks.stops_this_save(@draft) { stop_to_check(form) }
      await Server.filing.correct(id, form)
      router.push("/claims/{id}")
    }
  >
    <drafts.Autosave name="correction"/>
    <VisitFields
      entered={edit @draft}
      models={@models}
      rate={@rate}
      own_id={id}
      on.choose={@ticks.note_choice(@draft)}
    >
      <button class="primary" disabled={@shown.amend_refusal is not none}>"Save correction"</button>
      <button
        type="button"
        class="ghost"
        on.click={
          form.reset()
          router.push("/claims/{id}")
        }
      >
        "Cancel"
      </button>
    </VisitFields>
  </form>
}
