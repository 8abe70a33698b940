.timeline {
  display: flex;
  flex-wrap: wrap;
  align-items: center;
  gap: 0.5rem 1.5rem;
  padding: 0.75rem 1.25rem 0.5rem 0.75rem;
  border-radius: 0.75rem;
  background: var(--sheet);
  box-shadow: 0 1px 3px #0002;
}

.today { flex: 0 1 16rem; margin-inline: auto; text-align: center }
.date-picker { display: flex; align-items: center; gap: 0.25rem }
.date-picker input { flex: 1; font-weight: 600 }
.owned { margin-top: 0.3rem; color: var(--muted-foreground); font-size: 0.85rem }
.owned b { color: var(--foreground); font: 700 1.25rem var(--font-heading) }

.chart { --height: 4.75rem; position: relative; flex: 1 1 24rem }
.chart svg { display: block; width: 100%; height: var(--height) }
.chart path { fill: color-mix(in srgb, var(--tint) 78%, var(--sheet)) }

/* The slider lies over the chart, and only its thumb shows, as a line at the board's date. */
.chart input {
  --needle: linear-gradient(var(--foreground) 0 0) center / 2px 100% no-repeat,
    radial-gradient(circle at 50% 7px, var(--foreground) 6px, transparent 7px);
  position: absolute;
  inset: 0 -8px auto;
  width: calc(100% + 16px);
  max-width: none;
  height: var(--height);
  margin: 0;
  appearance: none;
  background: none;
  border-radius: 0;
  cursor: ew-resize;
}

.chart input::-webkit-slider-runnable-track { height: var(--height); background: none }
.chart input::-webkit-slider-thumb { appearance: none; width: 16px; height: var(--height); margin: 0; border: 0; border-radius: 0; background: var(--needle); box-shadow: none }
.chart input::-moz-range-thumb { width: 16px; height: var(--height); border: 0; border-radius: 0; background: var(--needle) }

.months { position: relative; height: 1.2rem; color: var(--muted-foreground); font-size: min(0.75rem, 2.6vw) }
.months span { position: absolute; padding: 0.15rem 0.2rem 0; border-left: 1px solid var(--border) }
