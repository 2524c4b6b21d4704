@import "stet/look";

/* The blue of a highway sign, with the amber of its warning lamps for whatever has to be made up. */
@palette { color: #2353b8; gray: cool }

:root {
  --radius: 0.6rem;
  --lamp: #fbbf24;
  --night: #101c38;
}

.shell > header.dark, .shell > header.dark nav { background: var(--night) }
.shell > header nav a { position: relative }
.brand svg, .porch svg { color: var(--lamp) }
nav .count { position: absolute; inset-inline-end: 0.6rem; min-width: 1.3rem; padding-inline: 0.35rem; border-radius: 1rem; background: var(--lamp); color: var(--night); font-size: 0.75rem; font-weight: 700; line-height: 1.3rem; text-align: center }
.me { flex-wrap: nowrap; justify-content: space-between }
.me a { display: flex; align-items: center; gap: 0.6rem; min-width: 0; color: inherit; text-decoration: none }
.me small { display: block; color: var(--muted-foreground); text-transform: capitalize }
.hinted { display: grid; gap: 0.3rem; align-content: start }
.hinted input { width: 100% }
.flow > .alert { max-width: none; overflow-wrap: anywhere }
.toasts { width: min(30rem, 100vw - 2rem) }
.short-form { max-width: 32rem }
.long-form { width: 38rem; max-width: 100% }
.search { max-width: 20rem }
.pair { display: grid; grid-template-columns: 1fr 1fr; gap: 1rem; align-items: start }
.back a { display: inline-flex; align-items: center; gap: 0.2rem; color: var(--muted-foreground); text-decoration: none }
.flow > .back + * { margin-top: 0.5rem }

/* A promise's fields. */
fieldset.days { display: flex; flex-wrap: wrap; gap: 0.5rem 1rem }
fieldset.hours { justify-items: start }
fieldset.hours input { width: auto }

@media (width >= 48rem) {
  .shell > header nav a:is(:hover, [aria-current]) { background: rgb(255 255 255 / 12%) }
}

@media (width < 48rem) {
  nav .count { inset: 0.2rem auto auto calc(50% + 0.5rem) }
}

/* The screens before a sign-in. */
.porch { display: grid; min-height: 100dvh; grid-template-columns: minmax(0, 2fr) minmax(0, 3fr) }
.porch > aside { display: grid; align-content: center; gap: 0.75rem; padding: 3rem; background: var(--night); font-size: 1.1rem }
.porch > aside svg { width: 3rem; height: 3rem }
.porch-name { font-size: 2.4rem; font-weight: 700; letter-spacing: -0.02em; line-height: 1.1 }
.porch > main { width: min(26rem, 100%); margin: auto; padding: 2rem 1rem }

@media (width < 48rem) {
  .porch { grid-template: auto 1fr / 1fr }
  .porch > aside { padding: 1.5rem; font-size: 1rem }
  .porch > main { margin-top: 0 }
}

.sign-in { width: 100%; max-width: 24rem; margin-inline: auto }
.signed-out { visibility: hidden }
.sign-in-again { width: 26rem; border: 0; background: none; box-shadow: none }
.sign-in-again[open] { display: grid; gap: 1rem }
.sign-in-again > .row { order: -1 }
.sign-in-again::backdrop { background: var(--background) }

/* The week's list. */
.studio-clock { display: grid; justify-items: center; margin: 0; padding: 0.45rem 1rem; border-radius: var(--radius); background: var(--night); color: #cbd5e1 }
.studio-clock strong { color: var(--lamp); font-size: 1.5rem; font-variant-numeric: tabular-nums; line-height: 1.15; white-space: nowrap }
.studio-clock small { color: inherit }
.flow > .list-heading { flex-wrap: nowrap }
.to-do { display: flex; flex-wrap: wrap; gap: 0.5rem }
.to-do:not(:has(a)) { display: none }
.to-do a { display: inline-flex; align-items: center; gap: 0.5rem; padding: 0.5rem 0.9rem; border-radius: 2rem; background: color-mix(in srgb, var(--primary) 12%, transparent); color: var(--primary-text); font-weight: 500; text-decoration: none }
.to-do a.urgent { background: color-mix(in srgb, var(--destructive) 10%, transparent); color: var(--destructive) }
.to-do a:hover { text-decoration: underline }
.sponsor-cards { display: grid; grid-template-columns: repeat(auto-fill, minmax(min(21rem, 100%), 1fr)); gap: 1rem; padding: 0; list-style: none }
.sponsor-card { display: flex; flex-direction: column; gap: 0.75rem; margin: 0 }
.sponsor-card > * { margin: 0 }
.sponsor-card.is-clear { border-color: var(--success); box-shadow: 0 0 0 1px var(--success) }
.sponsor-card > header { display: flex; align-items: center; justify-content: space-between; gap: 0.25rem 1rem }
.sponsor-card h2 { font-size: 1.15rem; overflow-wrap: anywhere }
.sponsor-card .cue { flex: none; font-weight: 600 }
.sponsor-card blockquote { padding: 0; border: 0; color: var(--foreground); font: 1.15rem / 1.45 Georgia, serif; overflow-wrap: anywhere; white-space: pre-line }
.sponsor-card .standing { display: grid; gap: 0.4rem; margin-top: auto }
.sponsor-card .figures { display: flex; flex-wrap: wrap; align-items: center; gap: 0.25rem 0.5rem; margin: 0 }
.sponsor-card .figures .end { margin-inline-start: auto }
.sponsor-card > button { width: 100%; min-height: 2.75rem }
.footnote { max-width: none; font-size: 0.85rem }

.lamps { display: flex; gap: 2px; width: 100%; min-width: 7rem; height: 0.55rem; print-color-adjust: exact }
.lamps i { flex: 1; border-radius: 2px; background: color-mix(in srgb, var(--foreground) 12%, transparent) }
.lamps i.lit { background: var(--primary) }
.lamps i.make-up { background: color-mix(in srgb, var(--lamp) 25%, transparent); box-shadow: inset 0 0 0 1px var(--lamp) }
.lamps i.make-up.lit { background: var(--lamp) }

/* Lists of logs. */
.log-cards { display: grid; grid-template-columns: repeat(auto-fill, minmax(15rem, 1fr)); gap: 0.75rem; padding: 0; list-style: none }
.log-cards:empty { display: none }
.log-cards li { margin: 0 }
.log-cards a { display: grid; grid-template-columns: 1fr auto; gap: 0.2rem 0.5rem; height: 100%; padding: 0.9rem 1rem; color: inherit; text-decoration: none }
.log-cards a:hover { border-color: var(--primary) }
.log-cards a > :nth-child(n + 3) { grid-column: 1 / -1 }
.log-cards .doubts { --gap: 0.3rem; margin-top: 0.3rem }

/* A log. */
.log { display: grid; grid-template-columns: minmax(0, 1fr) 19rem; gap: 2rem; align-items: start }
.log h2 { font-size: 1rem }
.log aside .card { --gap: 0.6rem }
.log aside :is(h2, p) { margin: 0 }
.mentions { margin: 0; padding: 0; list-style: none }
.mentions > li { display: grid; grid-template-columns: 4.6rem minmax(0, 1fr) auto auto; align-items: center; min-height: 3rem; margin: 0; padding-block: 0.5rem; border-bottom: 1px solid var(--border) }
.mentions time { font-weight: 600; font-variant-numeric: tabular-nums; white-space: nowrap }
.mentions .what { padding-inline-end: 0.5rem; overflow-wrap: anywhere }
.mentions small { grid-area: 2 / 2 / auto / -1 }
.mentions .row { --gap: 0; grid-area: 1 / 4; flex-wrap: nowrap; margin-inline-start: 0.5rem }
.add-mention { display: flex; flex-wrap: wrap; align-items: end; gap: 0.75rem; padding: 1rem; border-radius: var(--radius); background: var(--muted) }
.add-mention > :nth-child(2) { flex: 1 1 12rem }
.add-mention > button { align-self: end; margin: 0; border: 1px solid var(--input); background: var(--card) }
.add-mention > .form-error { flex-basis: 100% }
.delete-log { place-self: start; color: var(--muted-foreground) }
.history { display: grid; gap: 0.9rem; margin: 0; padding: 0; list-style: none }
.history li { padding-inline-start: 0.8rem; border-inline-start: 2px solid var(--border) }
.history small { display: block; color: var(--muted-foreground) }
.history q { display: block; margin-top: 0.2rem; overflow-wrap: anywhere; white-space: pre-line }

@media (width < 64rem) {
  .log { grid-template-columns: minmax(0, 1fr) }
}

/* People. */
.people { display: grid; grid-template-columns: minmax(0, 1fr) 22rem; gap: 2rem; align-items: start }
.people .list { margin: 0 }
.people .list > li { flex-wrap: nowrap; align-items: center; gap: 0.75rem }
.people .list > li > * { align-self: center; margin-block: 0 }
.people .list > li > .badge:last-child { margin-inline-end: 2.75rem }
.people .list > li > div:first-of-type { flex: 1; min-width: 0 }
.people .badge { text-transform: capitalize }

@media (width < 64rem) {
  .people { grid-template-columns: minmax(0, 1fr) }
}

/* A week's results. */
h1 .badge { font-size: 0.85rem; letter-spacing: 0; vertical-align: middle }
.flow > .closing { margin-bottom: 2rem }
.closing > .row { justify-content: space-between }
.closing > .row p { flex: 1 1 20rem }
dialog.last-question:has(table) { width: 44rem }
.last-question h2 { outline: none }
:is(.closing, .last-question) p { max-width: none; margin: 0 }
.last-question footer { padding-top: 0; border: 0 }

/* Invoices. */
dialog.preview { width: 54rem }
.unpriced ul { margin-block: 0.4rem 0; overflow-wrap: anywhere }
.issuing strong { margin-inline-end: auto }
.bill-totals { display: grid; gap: 0.25rem; width: min(20rem, 100%); margin-inline-start: auto; break-inside: avoid }
.bill-totals > div { display: flex; align-items: baseline; justify-content: space-between; gap: 1rem }
.bill-totals :is(dt, dd) { margin: 0; font-variant-numeric: tabular-nums }
.bill-totals > :first-child > * { color: var(--foreground); font-size: 1.25rem; font-weight: 700 }
.void { padding-inline: 0.5rem; border: 2px solid; border-radius: 0.3rem; color: var(--destructive); letter-spacing: 0.08em; text-transform: uppercase }
.invoice-heading { display: flex; flex-wrap: wrap; gap: 0.75rem 3rem }
.invoice-heading dt { color: var(--muted-foreground); font-size: 0.85rem; font-weight: 400 }
.invoice-heading dd { margin: 0; color: var(--foreground); font-weight: 600; overflow-wrap: anywhere }
.invoice-times { display: block }
.invoice-times > div { display: grid; grid-template-columns: 9rem minmax(0, 1fr); align-items: baseline; padding-block: 0.3rem }
.invoice-times :is(dt, dd) { margin: 0; font-variant-numeric: tabular-nums }

@media print {
  .screen-only, .back a, .me, .to-do, .sponsor-card > button { display: none }
  .shell > header.dark { background: none }
  .shell > header .brand { color: var(--night) }
  /* The bar has the station's present name, and an invoice the one that it was issued under. */
  .shell:has(.invoice-heading) > header { display: none }
  .aired td:not(.wrap) { white-space: nowrap }
}
