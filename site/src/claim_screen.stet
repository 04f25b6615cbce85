// One claim or adjustment, and its statement.
import calls
import icons { Icon }
import locale
import widgets/dialog
import ../../share/ruling { Status }
import ../../src/adjusting
import ../../src/background
import ../../src/claims { PartVersion, ShownClaim }
import ../../src/filing
import ../../src/on_record
import ./adjustment_views { AdjustmentFacts, Adjustments, ChangedParts, ChangedSteps }
import ./background_views { History, MovedDateNotice, OtherClaims, WarrantyWarning }
import ./layout { Shell, StatusBadge }
import ./ruling_controls { SettleButtons }
import ./statement_views { PartLines, StepLines, Totals }

view ClaimScreen(id: Text) at "/claims/{id}" in Shell {
  live shown = await Server.claims.one(id)
  live context = await Server.background.of_claim(id)
  live overview = await Server.adjusting.of_claim(id)
  live moved = await Server.on_record.notice(id)
  live title = if @shown.adjustment is none { "Claim {id}" } else { "Adjustment {id}" }
  live rulable: List<PartVersion> = if @shown.may_assess { @shown.part_versions } else { [] }

  <title>{@title}</title>
  <header>
    <hgroup>
      <h1 class="row">{@title} <StatusBadge status={@shown.status}/></h1>
      <p>"{@shown.dealer}, at {@shown.visit.customer}"</p>
    </hgroup>
    <div class="row screen-only">
      <button class="ghost" on.click={Window.print()}><Icon name={icons.printer}/>"Print"</button>
      if @shown.may_withdraw { <WithdrawButton shown={@shown}/> }
      if @overview is some(overview) and overview.refusal is none {
        <a class="button" href="/claims/{id}/adjust"><Icon name={icons.pencil}/>"Adjust"</a>
      }
      if @shown.amend_refusal is none {
        <a class="button" href="/claims/{id}/correct"><Icon name={icons.pencil}/>"Correct"</a>
      }
    </div>
  </header>
  <div class="with-aside">
    <div class="stack roomy">
      <WarrantyWarning shown={@shown}/>
      if @moved is some(moved) { <MovedDateNotice moved={moved}/> }
      <VisitFacts shown={@shown}/>
      if @shown.adjustment is some(adjustment) {
        <AdjustmentFacts adjustment={adjustment}/>
        <div class="stack tight">
          <h2>"Parts adjusted"</h2><ChangedParts lines={@shown.statement.parts} rulable={@rulable}/>
        </div>
        <div class="stack tight">
          <h2>"Labor"</h2><ChangedSteps lines={@shown.statement.steps}/>
        </div>
      } else {
        <div class="stack tight">
          <h2>"Parts replaced"</h2><PartLines lines={@shown.statement.parts} rulable={@rulable}/>
        </div>
        <div class="stack tight"><h2>"Labor"</h2><StepLines statement={@shown.statement}/></div>
      }
    </div>
    <aside class="stack roomy">
      <Receipt shown={@shown}/>
      if @overview is some(overview) { <Adjustments overview={overview}/> }
      <OtherClaims
        others={@context.other_claims}
        unlisted={@context.unlisted_claims}
        serial={@shown.visit.serial}
      />
      <History lines={@context.history}/>
    </aside>
  </div>
}

view WithdrawButton(shown: ShownClaim) {
  live decision = calls.deciding_on(shown.version)
  live detail = if shown.adjustment is none {
    "Nothing will be paid for it. You can send a new claim for the same visit."
  } else if shown.adjustment?.opener == some(:dealer) {
    "It will change nothing, but will still count as one of your adjustments of this claim."
  } else {
    "It will change nothing."
  }

  <button
    class="ghost"
    on.click={
      if await dialog.confirm(
        "Withdraw {shown.id}?",
        detail: @detail,
        accept: "Withdraw it",
        is_destructive: true,
      ) {
        await Server.filing.withdraw(@decision.seen)
      }
    }
  >
    "Withdraw"
  </button>
}

view VisitFacts(shown: ShownClaim) {
  <dl class="facts">
    <div><dt>"Machine"</dt><dd>{shown.model.name}</dd></div>
    <div><dt>"Serial number"</dt><dd>{shown.visit.serial}</dd></div>
    <div><dt>"Installed"</dt><dd>{locale.date(shown.visit.installed_on)}</dd></div>
    <div><dt>"Visit"</dt><dd>{locale.date(shown.visit.visited_on)}</dd></div>
    <div class="fault"><dt>"Fault"</dt><dd>{shown.visit.fault}</dd></div>
  </dl>
}

view Receipt(shown: ShownClaim) {
  live unruled = shown.statement.parts.count(line => line.ruling is none)

  <div class="receipt stack">
    <h2>"Statement"</h2>
    <Totals
      statement={shown.statement}
      total_label={total_label(shown.status, shown.adjustment is none)}
    />
    if shown.status.is_open and @unruled > 0 {
      <small>"This includes {@unruled.with_noun("part", "parts")} with no ruling yet."</small>
      if shown.adjustment is not none {
        <small>"Until then, a part counts as reversed, or as approved if it was forgotten."</small>
      }
    }
    if shown.may_assess { <SettleButtons shown={shown}/> }
  </div>
}

table total_label(status: Status, is_claim: Bool) -> Str {
  :waiting   | true  => "Claimed"
  :waiting   | false => "Estimate"
  :in_review | _     => "Provisional"
  :settled   | _     => "Payable"
  :withdrawn | _     => "Withdrawn, not paid"
}
