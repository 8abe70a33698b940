html, body { background: var(--paper) }

.app { --gutter: max(1rem, (100vw - 88rem) / 2) }
.app > main { padding: 1rem var(--gutter) 3rem }

.masthead {
  --tint: #f3ead0;
  --animal: 3rem;
  display: flex;
  flex-wrap: wrap;
  align-items: center;
  gap: 0.5rem 0.9rem;
  padding: 0.7rem var(--gutter);
  background: var(--bush);
}

.masthead .animal .patch { fill: #6f8f72 }
.masthead > hgroup { display: block; flex: 1 1 12rem; min-width: 0 }
.masthead h1 { color: #fffaf0; font-size: 1.4rem; overflow-wrap: anywhere }
.masthead > hgroup p { color: #b9d2b6; font-size: 0.8rem }

.tools > button { border-color: #fff3; background: #ffffff14; color: #fffaf0 }
.tools > button:hover:enabled { background: #fff3 }
.tools > button:focus-visible { outline-color: #fffaf0 }

.toolbar { margin-block: 0.75rem }
.toolbar > :first-child { flex: 1 1 18rem }
.toolbar p { color: var(--muted-foreground) }
.toolbar b { color: var(--foreground) }

.screens { padding-inline: var(--gutter); background: var(--sheet) }
.app [role=tabpanel] { margin: 0; padding: 0 }

.leaf { min-width: 0; padding: 1rem 1.25rem; border-radius: 0.75rem; background: var(--sheet); box-shadow: 0 1px 3px #0002 }
.journal { --background: var(--sheet); display: grid; grid-template-columns: minmax(0, 1fr); gap: 0.75rem }
.entry-actions { display: inline-flex; gap: 0.25rem; margin-block: -0.4rem; vertical-align: middle }
.journal .entry-actions button { margin: 0 }
.journal .entry-actions:focus-visible { border-radius: 0.4rem; outline: 2px solid var(--primary); outline-offset: -2px }

.class-dot::before {
  content: "";
  display: inline-block;
  width: 0.6em;
  height: 0.6em;
  margin-right: 0.45em;
  border-radius: 50%;
  background: var(--tint);
}

.notice {
  display: flex;
  flex-wrap: wrap;
  align-items: center;
  gap: 0.4rem 1rem;
  margin-bottom: 0.75rem;
  padding: 0.4rem 0.5rem 0.4rem 1rem;
  border-radius: 0.6rem;
  background: color-mix(in srgb, var(--primary) 12%, var(--paper));
}

.notice.warns { background: color-mix(in srgb, var(--differs) 15%, var(--paper)) }
.notice p { flex: 1 1 18rem; margin: 0 }
.notice button { background: var(--sheet) }
