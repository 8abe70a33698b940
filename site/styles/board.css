.board {
  display: grid;
  grid-template: auto 1fr auto / repeat(5, minmax(0, 1fr)) 9.5rem;
  gap: 0 0.6rem;
}

/* The columns share their rows, so that the fence runs straight across the board. */
.column {
  display: grid;
  grid-row: span 3;
  grid-template: subgrid / minmax(0, 1fr);
  border-radius: 0.75rem;
  background: color-mix(in srgb, var(--tint) 13%, var(--paper));
}

.column > header {
  display: flex;
  align-items: end;
  justify-content: space-between;
  padding: 0.6rem 0.75rem 0;
  border-bottom: 3px solid var(--tint);
}

.board h2 { font: 600 0.95rem var(--font-sans) }
.board h2 b { display: block; font: 700 1.9rem/1.25 var(--font-heading) }
.board h3 { font: 500 0.78rem var(--font-sans); color: var(--muted-foreground) }

.animal { flex: none; width: var(--animal); fill: var(--tint) }
.animal .patch { fill: #fffefb }
.animal .pink { fill: #e9aca0 }
.animal :is(.tail, .horn) { fill: none; stroke: var(--tint); stroke-width: 2; stroke-linecap: round }

.paddock { position: relative; display: flex; flex-direction: column; gap: 0.45rem; padding: 0.6rem }
.paddock.at-away { min-height: 7rem; border-top: 2px dashed color-mix(in srgb, var(--tint) 45%, transparent) }
.nobody { margin: auto; color: var(--muted-foreground); font-size: 0.8rem }

.mob {
  display: grid;
  grid-template-columns: minmax(0, 1fr);
  gap: 0.3rem;
  padding: 0.5rem 0.65rem 0.6rem;
  border-radius: 0.5rem;
  background: var(--sheet);
  box-shadow: 0 1px 3px #0003;
  text-align: start;
}

.mob-title { display: flex; align-items: baseline; justify-content: space-between; gap: 0.5rem; font-weight: 600 }
.mob-title span { min-width: 0; white-space: normal; overflow-wrap: anywhere }
.mob-title b { font: 700 1.25rem var(--font-heading) }

.dots { width: 100%; max-width: 13rem; height: auto; stroke: var(--tint); stroke-width: 0.72; stroke-linecap: round; stroke-dasharray: 0 1 }

.tags { display: flex; flex-wrap: wrap; gap: 0 0.6rem; color: var(--muted-foreground); font-size: 0.75rem }
.tags:not(:has(span)) { display: none }
.tags > span { display: inline-flex; align-items: center; gap: 0.2rem }
.tags .due { color: var(--differs); font-weight: 600 }

.gates { display: grid; grid-row: span 3; grid-template-rows: auto 3fr 2fr 2fr; gap: 0.6rem }
.gates h2 { padding: 0.6rem 0.25rem }
.gates h2 small { display: block; color: var(--muted-foreground); font-weight: 400 }

.gate {
  position: relative;
  display: grid;
  place-content: center;
  padding: 0.75rem;
  border: 2px dashed color-mix(in srgb, var(--foreground) 20%, transparent);
  border-radius: 0.75rem;
  text-align: center;
}

.gate h3 { display: flex; align-items: center; gap: 0.4rem; font-size: 0.9rem }
.gate b { font: 700 1.6rem var(--font-heading) }

button.mob { position: relative; cursor: grab; user-select: none; -webkit-touch-callout: none; transition: box-shadow 0.15s }
button.mob:hover { box-shadow: 0 0 0 2px var(--tint), 0 3px 8px #0003 }
.mob.lifted { opacity: 0.35 }

.mob.carried {
  position: fixed;
  z-index: 10;
  width: 12rem;
  translate: -70% 0.75rem;
  rotate: -3deg;
  box-shadow: 0 0 0 2px var(--tint), 0 12px 28px #0005;
  pointer-events: none;
}

.drop-hint {
  position: absolute;
  inset: 0.2rem;
  display: grid;
  place-items: center;
  border: 2px solid color-mix(in srgb, var(--primary) 50%, transparent);
  border-radius: 0.6rem;
  background: color-mix(in srgb, var(--sheet) 80%, transparent);
}

.mob .drop-hint { inset: 0; overflow: hidden }
.mob .drop-hint span { white-space: normal; overflow-wrap: anywhere }
.paddock:has(.drop-hint) .nobody { visibility: hidden }
.drop-hint span { padding: 0.3rem 0.8rem; border-radius: 1rem; background: var(--sheet); font-weight: 600; text-align: center }
.gate .drop-hint { inset: -2px; background: var(--sheet) }
.drop-hint.aimed { border-color: var(--primary); background: color-mix(in srgb, var(--primary) 22%, var(--sheet)) }
.drop-hint.aimed span { background: var(--primary); color: var(--primary-foreground) }

@media (width < 62rem) {
  .board { grid-template: none / minmax(0, 1fr); gap: 0.75rem }
  .column { grid-row: auto; grid-template: none / repeat(2, minmax(0, 1fr)) }
  .column > header, .gates h2 { grid-column: 1 / -1 }
  .paddock.at-away { border-top: 0; border-left: 2px dashed color-mix(in srgb, var(--tint) 45%, transparent) }
  .gates { grid-row: auto; grid-template: none / repeat(3, 1fr) }
}
