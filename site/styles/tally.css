.tally { display: grid; grid-template-columns: minmax(0, 1fr) 26rem; align-items: start; gap: 1.25rem }
.tally h2 { font: 700 1.4rem var(--font-heading) }
.tally header { display: flex; flex-wrap: wrap; align-items: center; gap: 0.5rem }
.tally hgroup { flex: 1 1 14rem }
.scrolls { overflow-x: auto }

.statement { width: 100%; border-collapse: collapse; font-variant-numeric: tabular-nums }
.statement :is(th, td) { height: auto; padding: 0.35rem 0.6rem; border: 0; text-align: right; vertical-align: middle; white-space: nowrap }
.statement th { color: inherit; font-size: inherit }
.statement th[scope=row] { position: sticky; left: 0; background: var(--row, var(--sheet)); font-weight: inherit; text-align: left }
.statement thead th { width: 12.5%; border-bottom: 3px solid var(--tint, var(--foreground)); font-weight: 600; vertical-align: bottom }
.statement .animal { display: block; width: calc(var(--animal) * 0.7); margin: 0 0 0.2rem auto }
.statement tbody { border-bottom: 1px solid var(--border) }
.statement .balance { font-weight: 700 }
.statement .aside { color: var(--muted-foreground); font-size: 0.8rem }
.statement .departures { border-bottom: 2px solid var(--foreground) }
.statement .counted { --row: color-mix(in srgb, var(--primary) 7%, var(--sheet)); background: var(--row) }
.statement td:has(input) { padding-inline: 0.1rem }
.statement input { width: 4.75rem; min-width: 0; padding-inline: 0.45rem; text-align: right }

:is(.arrivals, .departures) th::before { display: inline-block; width: 1.1rem; font-weight: 700 }
.arrivals th::before { content: "+"; color: var(--agrees) }
.departures th::before { content: "−"; color: var(--differs) }

.nil { color: var(--muted-foreground) }
.figure { display: inline; width: auto; text-decoration: underline dotted var(--muted-foreground); text-underline-offset: 0.25em; cursor: pointer }
.behind { display: grid; gap: 0.5rem; margin: 0; padding: 0; font-weight: 400; list-style: none; text-align: left; white-space: normal }
.behind small { display: block; color: var(--muted-foreground) }

.agrees { color: var(--agrees) }
.differs { margin-right: -0.4rem; padding: 0.2rem 0.4rem; border-radius: 0.4rem; background: color-mix(in srgb, var(--differs) 13%, transparent); color: var(--differs) }
.statement tfoot :is(th, td) { padding-block: 0.7rem }

.findings { display: grid; gap: 0.75rem; outline: none }
.findings > h2 { margin-top: 1rem }
.finding { display: grid; gap: 0.4rem }
.finding h3 { font: 600 0.95rem/1.35 var(--font-sans); overflow-wrap: anywhere; text-wrap: wrap }
.findings p { margin: 0; color: var(--muted-foreground) }
.finding .row { --gap: 0.4rem; margin-top: 0.3rem }

.all-clear { display: grid; justify-items: center; gap: 0.5rem; padding-block: 2rem; text-align: center }
.all-clear > svg { width: 3.5rem; height: 3.5rem; color: var(--agrees) }

@media (width < 72rem) {
  .tally { grid-template-columns: minmax(0, 1fr) }
}

/* On a phone, a row's title goes above its figures, so that every class stays in view. */
@media screen and (width < 46rem) {
  .tally > .leaf { padding-inline: 0.6rem }
  .statement tr { display: grid; grid-template-columns: repeat(6, minmax(0, 1fr)) }
  .statement :is(th, td) { padding: 0.2rem 0.45rem }
  .statement thead td { display: none }
  .statement thead th { align-content: end; width: auto; padding-inline: 0 0.2rem; font-size: 0.7rem; white-space: normal }
  .statement th[scope=row] { grid-column: 1 / -1; padding-bottom: 0; font-size: 0.8rem }
  .statement input { width: 100%; padding-inline: 0.3rem }
}
