// The assessor's buttons on a claim. Each sends what was on the screen, so that nobody rules on a
// claim that has changed under them.
import calls
import form_state
import icons { Icon }
import widgets/dialog { Dialog }
import ../../share/ruling { Reason }
import ../../share/statement { PartLine }
import ../../src/assessing
import ../../src/claims { PartVersion, ShownClaim }
import ./formats { euros }
import ./layout { DialogButtons, Field }

pub view RulingButtons(line: PartLine, version: PartVersion) {
  live decision = calls.deciding_on(version)
  var is_refusing = false

  <div class="ruling">
    <button
      class="small approve"
      aria-label="Approve {line.label}"
      aria-pressed={line.ruling is some(:approved)}
      on.click={await Server.assessing.rule(@decision.seen, :approved)}
    >
      <Icon name={icons.check}/>"Approve"
    </button>
    <button
      class="small refuse"
      aria-label="Refuse {line.label}"
      aria-pressed={line.is_refused()}
      on.click={@is_refusing = true}
    >
      <Icon name={icons.x}/>"Refuse"
    </button>
  </div>
  if @is_refusing {
    <ReasonDialog
      part_name={line.label}
      on.refuse={
        await Server.assessing.rule(@decision.seen, :refused(value))
        @is_refusing = false
      }
      on.close={@is_refusing = false}
    />
  }
}

const usual_reasons: List<Text> = [
  "Normal wear", "Limescale damage", "Out of warranty", "No fault found",
]

view ReasonDialog(part_name: Str, on.refuse: Reason, on.close) {
  fn refuse(reason: Reason) { await on.refuse(reason) }

  <Dialog class="reason" aria-label="Refusal" on.close={on.close()}>
    <form id="refusal" on.submit={await refuse(form)}>
      <h2>"Why is {part_name} refused?"</h2>
      <Field label="Reason, for the dealer" name="reason" required autofocus autocomplete="off"/>
      <div class="row tight">
        for reason in usual_reasons {
          <button
            type="button"
            class="small"
            on.click={await form_state.enter("refusal", "reason", reason)}
          >
            {reason}
          </button>
        }
      </div>
      <DialogButtons submit="Refuse part" on.cancel={on.close()}/>
    </form>
  </Dialog>
}

pub view SettleButtons(shown: ShownClaim) {
  live decision = calls.deciding_on(shown.version)
  live has_unruled = shown.statement.parts.any(line => line.ruling is none)
  live question = "Settle {shown.id} for {euros(shown.statement.payment.total)}?"

  <div class="stack tight screen-only">
    <button
      disabled={not @has_unruled}
      on.click={await Server.assessing.approve_rest(@decision.seen)}
    >
      "Approve remaining parts"
    </button>
    <button
      class="primary"
      disabled={@has_unruled}
      on.click={
        if await dialog.confirm(
          @question,
          detail: "Its rulings can't be changed afterward.",
          accept: "Settle",
        ) {
          await Server.assessing.settle(@decision.seen)
        }
      }
    >
      if shown.adjustment is none { "Settle claim" } else { "Settle adjustment" }
    </button>
  </div>
}
