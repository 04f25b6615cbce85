@import "stet/look";

/* Copper and roasted coffee. */
@palette { color: #9a4a1f; gray: warm }

:root { --font-heading: "Iowan Old Style", "Palatino Linotype", Georgia, serif; --espresso: #2b1a12 }

/* The frame */
.shell > header, .shell > header > nav { background: var(--espresso) }
.me { color: inherit; text-decoration: none }
.me small { display: block; line-height: 1.1; color: var(--muted-foreground) }
.short-form { max-width: 26rem }
hgroup { overflow-wrap: anywhere }

/* Forms */
.pair { display: grid; grid-template-columns: repeat(auto-fit, minmax(max(11rem, 40%), 1fr)); align-items: start; gap: 1rem }
.tight { --gap: .375rem }
.apart { margin-inline-end: auto }

/* A claim */
.with-aside { display: grid; grid-template-columns: minmax(0, 1fr); align-items: start; gap: 2rem 3rem }
.roomy { --gap: 2rem }
h1 .badge { font-family: var(--font-sans); letter-spacing: 0 }
.facts { display: flex; flex-wrap: wrap; gap: 1rem 2.5rem; margin: 0 }
.facts dt { font-size: .85em; color: var(--muted-foreground) }
.facts dd { margin: 0; font-weight: 500; overflow-wrap: anywhere }
.fault { flex-basis: 100% }
.fault dd { font-weight: normal; white-space: pre-line }
.part-name { display: flex; align-items: baseline; gap: .625rem }
.part-name small, .unpaid small { display: inline }
.marks { display: flex; flex-wrap: wrap; align-items: center; gap: .25rem }
.mark { flex: none; display: inline-grid; place-items: center; min-width: 1.4rem; height: 1.4rem; border: 1.5px solid var(--primary-text); border-radius: 1rem; font-size: .75rem; font-weight: 600; line-height: 1; color: var(--primary-text) }
.mark.approved { border-color: var(--primary); background: var(--primary); color: var(--primary-foreground); print-color-adjust: exact }
.mark.refused { border: 1.5px dashed var(--input); color: var(--muted-foreground) }
.ruling { display: flex; gap: .375rem }
.approve[aria-pressed=true] { background: var(--success); color: var(--background) }
.refuse[aria-pressed=true] { background: var(--destructive); color: var(--background) }
.reason { white-space: normal; text-align: start }

/* The Labor table stays a table on a phone, so its first two columns give way to the time. */
@media screen and (max-width: 40rem) {
  .labor .wrap { min-width: 0; overflow-wrap: anywhere }
  .labor .marks { min-width: 4.75rem }
  .labor .unpaid small { display: block }
}

.receipt { padding: 1.25rem; border-block-start: 4px solid var(--primary); border-radius: 0 0 var(--radius) var(--radius); background: light-dark(#f6ecdf, #2f241d) }
.receipt button { width: 100% }
.receipt .badge, .receipt button:not(.primary, .ghost, :hover) { background: var(--card) }
.totals { display: grid; gap: .5rem; margin: 0; font-variant-numeric: tabular-nums }
.totals > div { display: flex; align-items: baseline; justify-content: space-between; gap: 1rem }
.totals dt, .totals dd { margin: 0; color: inherit }
.total { padding-block-start: .75rem; border-block-start: 1px dashed var(--input); font-weight: 600 }
.total dd { font: 600 1.9rem/1 var(--font-heading) }

.history { margin: 0 .25rem; padding: 0; list-style: none }
.history li { position: relative; padding: 0 0 .875rem 1rem; border-inline-start: 1px solid var(--border) }
.history li::before { content: ""; position: absolute; inset: .4rem auto auto -4px; width: 7px; height: 7px; border-radius: 50%; background: var(--primary-text) }
.history p { margin: 0; overflow-wrap: anywhere }

/* An adjustment */
.change .badge { white-space: nowrap }
.total dd { white-space: nowrap }

@media screen and (min-width: 62rem) {
  .with-aside { grid-template-columns: minmax(0, 1fr) 21rem }
  .with-aside > aside { position: sticky; top: 4.5rem }
}

@media print {
  .screen-only, .shell > header { display: none }
  .receipt { break-inside: avoid }
  .ruling { print-color-adjust: exact }
}

/* Entering a visit */
form:has(.with-aside), .with-aside .alert { max-width: none }
.find-part { width: 14rem; flex: none }
.ticks { columns: 19rem; gap: 1.5rem }
.ticks fieldset { display: grid; gap: 2px; margin-block-end: 1.25rem; break-inside: avoid }
.ticks legend { font-size: .75rem; letter-spacing: .06em; text-transform: uppercase; color: var(--primary-text) }
.ticks label { display: flex; align-items: center; gap: .625rem; width: 100%; padding: .45rem .625rem; border-radius: var(--radius) }
.ticks label > span:not(.number) { min-width: 0; overflow-wrap: anywhere }
.ticks label small { display: inline; color: var(--muted-foreground) }
.ticks label:hover { background: var(--secondary) }
.ticks label:has(:checked) { background: var(--selected) }
.ticks .number, .steps .number { margin-inline-start: auto; white-space: nowrap }
.steps { display: grid; gap: .375rem; max-height: 40vh; margin: 0; padding: 0 0 .75rem; overflow: auto; border-block-end: 1px dashed var(--input) }
.steps li { display: flex; align-items: center; gap: .5rem; margin: 0 }

/* Payments */
.payee { margin-block-start: 1.5rem }
.owing { overflow-wrap: anywhere }

/* Machines */
.machines { display: grid; grid-template-columns: repeat(auto-fill, minmax(16rem, 1fr)); gap: 1rem }
.machines .card { display: grid; gap: .25rem; color: inherit; text-decoration: none }
.machines .card:hover { border-color: var(--primary-text); background: var(--selected) }
.machines svg { width: 2rem; height: 2rem; margin-block-end: .75rem; color: var(--primary-text) }

/* Signing in */
.welcome { display: grid; grid-template-columns: repeat(auto-fit, minmax(min(24rem, 100%), 1fr)); align-items: center; min-height: 100dvh }
.pitch { align-self: stretch; display: grid; align-content: center; gap: 1rem; padding: 2rem 12%; background: var(--espresso) }
.pitch svg { width: 3.5rem; height: 3.5rem; color: var(--primary-text) }
.pitch strong { font: 600 2.5rem/1.1 var(--font-heading) }
.pitch p { max-width: 26rem; font-size: 1.15rem; color: var(--muted-foreground) }
.sign-in { width: 100%; max-width: 24rem; margin-inline: auto }
.signed-out { visibility: hidden }
.sign-in-again { width: 26rem; border: 0; background: none; box-shadow: none }
.sign-in-again[open] { display: grid; gap: 1rem }
.sign-in-again > .row { order: -1 }
.sign-in-again::backdrop { background: var(--background) }
