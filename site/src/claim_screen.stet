// One claim and its statement.
import calls
import icons { Icon }
import locale
import widgets/dialog
import ../../share/ruling { Status }
import ../../src/background
import ../../src/claims { ClaimVersion, ShownClaim }
import ../../src/filing
import ./background_views { History, OtherClaims, WarrantyWarning }
import ./layout { Shell, StatusBadge }
import ./ruling_controls { SettleButtons }
import ./statement_views { PartLines, StepLines, Totals }

view ClaimScreen(id: Text) at "/claims/{id}" in Shell {
  live shown = await Server.claims.one(id)
  live context = await Server.background.of_claim(id)

  <title>"Claim {id}"</title>
  <header>
    <hgroup>
      <h1 class="row">"Claim {id}" <StatusBadge status={@shown.status}/></h1>
      <p>"{@shown.dealer}, at {@shown.visit.customer}"</p>
    </hgroup>
    <div class="row screen-only">
      <button class="ghost" on.click={Window.print()}><Icon name={icons.printer}/>"Print"</button>
      if @shown.amend_refusal is none { <AmendButtons version={@shown.version}/> }
    </div>
  </header>
  <div class="with-aside">
    <div class="stack roomy">
      <WarrantyWarning shown={@shown}/>
      <VisitFacts shown={@shown}/>
      <div class="stack tight">
        <h2>"Parts replaced"</h2>
        <PartLines
          lines={@shown.statement.parts}
          rulable={if @shown.may_assess { @shown.part_versions } else { [] }}
        />
      </div>
      <div class="stack tight"><h2>"Labor"</h2><StepLines statement={@shown.statement}/></div>
    </div>
    <aside class="stack roomy">
      <Receipt shown={@shown}/>
      <OtherClaims
        others={@context.other_claims}
        unlisted={@context.unlisted_claims}
        serial={@shown.visit.serial}
      />
      <History lines={@context.history}/>
    </aside>
  </div>
}

view AmendButtons(version: ClaimVersion) {
  live decision = calls.deciding_on(version)

  <button
    class="ghost"
    on.click={
      if await dialog.confirm(
        "Withdraw {version.id}?",
        detail: "Nothing will be paid for it. You can send a new claim for the same visit.",
        accept: "Withdraw it",
        is_destructive: true,
      ) {
        await Server.filing.withdraw(@decision.seen)
      }
    }
  >
    "Withdraw"
  </button>
  <a class="button" href="/claims/{version.id}/correct"><Icon name={icons.pencil}/>"Correct"</a>
}

view VisitFacts(shown: ShownClaim) {
  <dl class="facts">
    <div><dt>"Machine"</dt><dd>{shown.model.name}</dd></div>
    <div><dt>"Serial number"</dt><dd>{shown.visit.serial}</dd></div>
    <div><dt>"Installed"</dt><dd>{locale.date(shown.visit.installed_on)}</dd></div>
    <div><dt>"Visit"</dt><dd>{locale.date(shown.visit.visited_on)}</dd></div>
    <div class="fault"><dt>"Fault"</dt><dd>{shown.visit.fault}</dd></div>
  </dl>
}

view Receipt(shown: ShownClaim) {
  live unruled = shown.statement.parts.count(line => line.ruling is none)

  <div class="receipt stack">
    <h2>"Statement"</h2>
    <Totals statement={shown.statement} total_label={total_label(shown.status)}/>
    if shown.status.is_open and @unruled > 0 {
      <small>"This includes {@unruled.with_noun("part", "parts")} with no ruling yet."</small>
    }
    if shown.may_assess { <SettleButtons shown={shown}/> }
  </div>
}

table total_label(status: Status) -> Str {
  :waiting   => "Claimed"
  :in_review => "Provisional"
  :settled   => "Payable"
  :withdrawn => "Withdrawn, not paid"
}
