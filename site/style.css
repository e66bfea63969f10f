@import "stet/look";

@palette { color: #24476b; gray: warm }

:root {
  --font-heading: "Iowan Old Style", Charter, "Palatino Linotype", Georgia, serif;
  --font-size: 15px;
  --radius: 6px;
  --behind: light-dark(#2b6a4d, #35805d);
}

.hint { display: block; margin-top: .25rem }
.pair { display: grid; grid-template-columns: repeat(auto-fit, minmax(11rem, 1fr)); gap: 1rem; align-items: start }
.cards { display: grid; grid-template-columns: repeat(auto-fill, minmax(min(20rem, 100%), 1fr)); gap: 1rem }
.first-steps { padding-inline-start: 2.5rem; list-style: decimal }
article.stack > :is(p, ul, header, footer), .request h2 { margin-block: 0 }
.top { align-items: start }
.wide-form { max-width: 52rem }
.wide-form output { white-space: normal }
.list > li > * { align-self: center }

/* Signing in */
.welcome {
  display: grid; grid-template-columns: repeat(auto-fit, minmax(min(20rem, 100%), 1fr));
  gap: 3rem; align-items: center; align-content: center;
  max-width: 56rem; min-height: 90dvh; margin-inline: auto; padding: 1.5rem;
}
.welcome h1 { font-size: 2.25rem }
.welcome > .stack:first-child p { font-size: 1.1rem }
.seal { width: 3rem; height: 3rem; color: var(--primary-text) }
.sign-in { width: 100%; max-width: 24rem; margin-inline: auto }
.signed-out { visibility: hidden }
.sign-in-again { width: 26rem; border: 0; background: none; box-shadow: none }
.sign-in-again[open] { display: grid; gap: 1rem }
.sign-in-again > .row { order: -1 }
.sign-in-again::backdrop { background: var(--background) }
fieldset[name=code] { display: contents }

/* Owners and their shares */
.owner-fields { display: grid; grid-template-columns: 1fr 1fr fit-content(19rem) auto; gap: .75rem; align-items: start }
.owner-fields > :nth-child(3) input { min-width: 9rem; field-sizing: content }
.owner-fields > button { margin-top: 1.6rem }
.person { display: inline-flex; align-items: center; gap: .6rem }
.person b { font-weight: 500 }
.share { display: inline-flex; align-items: baseline; white-space: nowrap; font-variant-numeric: tabular-nums }
.share small { min-width: 6rem; margin: 0; text-align: end }

.ledger { margin: 0 }
.ledger > div { display: flex; justify-content: space-between; gap: 1rem; padding-block: .5rem; border-top: 1px solid var(--border) }
.ledger dt { flex: 1 0 35%; color: inherit; font: inherit; overflow-wrap: anywhere }
.ledger dt small { display: block; color: var(--muted-foreground) }
.ledger > .sum { border-top: 3px double var(--foreground); font-weight: 600 }
.ledger dd { margin: 0 }
.request { border-inline-start: 4px solid var(--primary) }
.who { margin-inline-end: .5rem }
.list small { white-space: normal }
.list small.reason { white-space: pre-line; overflow-wrap: anywhere; font-style: italic }
.kinds { display: grid; gap: .6rem }
.kinds span small { display: block; font-weight: normal }

/* The shares behind a filing. The line down the middle is half of the lot. */
.filing-fields { display: grid; grid-template-columns: 1fr auto; gap: .75rem; align-items: start }
.filing-fields > button { margin-top: 1.6rem }
.verdicts { display: grid; gap: 1rem }
.verdict h2 { margin-block: 0 }
.list .badge + .badge { margin-inline-start: .35rem }
.total strong { margin-inline-end: .25rem; font: 600 2.5rem/1 var(--font-heading); overflow-wrap: anywhere }
.share-bar { position: relative; display: flex; min-height: 3.5rem; margin-block: 1.25rem .5rem; print-color-adjust: exact }
.share-bar::before { content: "Half"; position: absolute; bottom: calc(100% + .4rem); left: 50%; translate: -50%; font-size: .75rem; font-weight: 600 }
.share-bar::after, .meter::after { content: ""; position: absolute; inset: -.35rem auto -.35rem 50%; width: 2px; translate: -50%; background: var(--foreground) }
.share-bar::after { inset-block: -.4rem; background: linear-gradient(var(--foreground) .8rem, #8885 0 calc(100% - .8rem), var(--foreground) 0) }
.segment { display: grid; min-width: 0; overflow: hidden; align-items: center; background: var(--muted); box-shadow: inset 0 0 0 1px var(--border) }
.segment.behind { background: var(--behind); color: white; box-shadow: inset -1px 0 #fff8 }
.segment > span { display: grid; padding-inline: .6rem; line-height: 1.25 }
.segment small { overflow: hidden; color: inherit; text-overflow: ellipsis; white-space: nowrap }
.metered { display: inline-flex; align-items: center; gap: .25rem .6rem }
.meter { position: relative; flex: none; width: 5.5rem; height: .5rem; background: var(--border) }
.meter::after { inset-block: -.2rem }
.meter > span { display: block; height: 100%; background: var(--behind) }
.standings { display: grid; grid-template-columns: repeat(auto-fit, minmax(9rem, 1fr)); gap: 1rem; margin: 0 }
.standings dt { color: inherit; font-weight: 500 }
.standings dd { margin: 0 }

/* A share can have 32 characters. It takes more lines where it must, and what's beside it gives way. */
.exact { white-space: normal }
:is(.share, .metered):has(wbr), .standings .metered, .ledger .share { flex-wrap: wrap }
.ledger .share { justify-content: end; text-align: end }
td.wrap { min-width: 5rem; overflow-wrap: anywhere }
dialog h2, .segment b { overflow-wrap: anywhere }
select[name=seller_id] { height: auto; white-space: normal; overflow-wrap: anywhere }
@media (min-width: 48rem) { td .share { justify-content: end } }

/* Letters and records, which are made to be printed */
.paper { width: 100%; max-width: 48rem; margin-inline: auto; padding: clamp(1.25rem, 5vw, 3rem); border-top: 4px solid var(--primary) }
.paper > p, .paper > ul { font: 1.1rem/1.6 var(--font-heading) }
.paper > footer { display: block; padding-top: 1rem; border-top: 1px solid var(--border); color: var(--muted-foreground) }
.paper-actions { text-align: center }

@media print {
  .paper-actions { display: none }
}

@media (max-width: 40rem) {
  .owner-fields { grid-template-columns: 1fr auto; padding-bottom: 1rem; border-bottom: 1px solid var(--border) }
  .segment.slim > span { display: none }
  td .share small { min-width: 0; margin-inline-start: .5rem }
  [role=tablist] { gap: .85rem }
  .owner-fields > :nth-child(n + 2) { grid-column: 1 / -1 }
  .owner-fields > button:last-child { grid-area: 1 / 2 }
}
