// Where a dealer enters a visit.
import drafts
import editing { Draft }
import router
import ../../share/visit { Visit }
import ../../src/filing
import ../../src/machines
import ./layout { Shell }
import ./visit_fields { VisitFields }

view NewClaimScreen() at "/new-claim" in Shell {
  live rate = await Server.filing.my_rate()
  live models = await Server.machines.list()
  var draft = Draft<Visit>.blank()

  <title>"New claim"</title>
  <hgroup>
    <h1>"New claim"</h1><p>"Put all the parts from one visit to one machine on the same claim."</p>
  </hgroup>
  if @models.is_empty() {
    <p class="alert warning">"You can't claim until the assessor has listed a machine."</p>
  }
  <form
    edits={edit @draft}
    key={1}
    on.submit={
      id = await Server.filing.send(form)
      form.reset()
      router.push("/claims/{id}")
    }
  >
    <drafts.Autosave name="new claim"/>
    <VisitFields entered={edit @draft} models={@models} rate={@rate}>
      <button class="primary">"Send claim"</button>
      <button
        type="button"
        class="ghost"
        on.click={
          form.reset()
          router.push("/")
        }
      >
        "Discard"
      </button>
    </VisitFields>
  </form>
}
