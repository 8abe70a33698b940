dialog.entry { width: min(33rem, 100vw - 1.5rem) }
dialog.entry h2 { font-size: 1.5rem; overflow-wrap: anywhere }

.pair { display: grid; grid-template-columns: repeat(2, minmax(0, 1fr)); align-items: start; gap: 1rem }

.choices { display: flex; flex-flow: row wrap; gap: 0.4rem; padding: 0; border: 0 }
.choices legend { margin-bottom: 0.4rem; padding: 0 }
.choices label { padding: 0.35rem 0.75rem 0.35rem 0.55rem; border: 1px solid var(--border); border-radius: 2rem; cursor: pointer }
.choices label:has(:checked) { border-color: var(--primary); background: color-mix(in srgb, var(--primary) 12%, transparent) }
.mobs span { min-width: 0; overflow-wrap: anywhere }

.offer { display: grid; grid-template-columns: minmax(0, 1fr); gap: 0.5rem; margin: 0 }
.offer :is(p, h3) { margin: 0 }
.offer h3 { font-size: 1rem }
.offer td small { display: block; font-size: 0.75rem }

/* The list is no wider than the buttons. Its numbers get the room they need, and its words wrap. */
.offer .data-table { margin-inline: 0; padding-inline: 0 }
.offer table { min-width: 0; table-layout: auto }
.offer th { width: auto }
.offer th:is(:nth-child(2), :nth-child(3)) { width: 30% }
.offer td.wrap { min-width: 0; overflow-wrap: anywhere }

/* The offer's buttons stay in view, and whatever gets the focus is scrolled clear of them. */
dialog.entry:has(.offer) { padding-bottom: 0; scroll-padding-bottom: 9.5rem }
dialog.entry footer:has(.take-offer) {
  position: sticky;
  z-index: 5;
  bottom: 0;
  flex-wrap: wrap;
  padding-block: 0.75rem;
  border-top: 1px solid var(--border);
  background: inherit;
}
dialog.entry form:has(.offer) { background: inherit }
.take-offer { display: flex; flex: 1 1 100%; flex-wrap: wrap; align-items: center; justify-content: space-between; gap: 0.5rem }
.take-offer p { margin: 0; font-weight: 600 }

.resting-place { outline: none }

.other-cards { display: flex; flex-wrap: wrap; gap: 0.4rem }
.other-cards p { flex-basis: 100%; margin: 0 }
