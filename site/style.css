@import "stet/look";

/* Copper and roasted coffee. */
@palette { color: #9a4a1f; gray: warm }

:root { --font-heading: "Iowan Old Style", "Palatino Linotype", Georgia, serif; --espresso: #2b1a12 }

/* The frame */
.shell > header, .shell > header > nav { background: var(--espresso) }
.me { color: inherit; text-decoration: none }
.me small { display: block; line-height: 1.1; color: var(--muted-foreground) }
.short-form { max-width: 26rem }

/* Forms */
.pair { display: grid; grid-template-columns: repeat(auto-fit, minmax(max(11rem, 40%), 1fr)); align-items: start; gap: 1rem }
.tight { --gap: .375rem }
.apart { margin-inline-end: auto }

/* Machines */
.machines { display: grid; grid-template-columns: repeat(auto-fill, minmax(16rem, 1fr)); gap: 1rem }
.machines .card { display: grid; gap: .25rem; color: inherit; text-decoration: none }
.machines .card:hover { border-color: var(--primary-text); background: var(--selected) }
.machines svg { width: 2rem; height: 2rem; margin-block-end: .75rem; color: var(--primary-text) }

/* Signing in */
.welcome { display: grid; grid-template-columns: repeat(auto-fit, minmax(min(24rem, 100%), 1fr)); align-items: center; min-height: 100dvh }
.pitch { align-self: stretch; display: grid; align-content: center; gap: 1rem; padding: 2rem 12%; background: var(--espresso) }
.pitch svg { width: 3.5rem; height: 3.5rem; color: var(--primary-text) }
.pitch strong { font: 600 2.5rem/1.1 var(--font-heading) }
.pitch p { max-width: 26rem; font-size: 1.15rem; color: var(--muted-foreground) }
.sign-in { width: 100%; max-width: 24rem; margin-inline: auto }
.signed-out { visibility: hidden }
.sign-in-again { width: 26rem; border: 0; background: none; box-shadow: none }
.sign-in-again[open] { display: grid; gap: 1rem }
.sign-in-again > .row { order: -1 }
.sign-in-again::backdrop { background: var(--background) }
fieldset[name=code] { display: contents }
