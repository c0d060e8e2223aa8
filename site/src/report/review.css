.entry { margin: 0; padding: 0; border: 0; border-bottom: 1px solid var(--border); border-radius: 0; }
summary { display: flex; align-items: center; gap: 0.75rem; padding-block: 0.6rem; font-weight: 400; }
.bubble { border-color: var(--verdict); background: var(--verdict); color: var(--card); }
.prompt { flex: 1; }
.verdict { color: var(--verdict); font-size: 0.85rem; font-weight: 600; }

/* The button lies over the end of the summary, since a summary can't hold another control. */
.entry-row { --pin-width: 5.5rem; position: relative; }
.entry-row:has(.pin) summary { margin-inline-end: calc(var(--pin-width) + 0.75rem); }
.pin { position: absolute; inset-block-start: 0.55rem; inset-inline-end: 0; width: var(--pin-width); }
.pin[aria-pressed="true"] { background: var(--primary); color: var(--primary-foreground); }

.body {
  display: grid;
  grid-template-columns: repeat(auto-fit, minmax(min(18rem, 100%), 1fr));
  gap: 1rem 1.5rem;
  align-items: start;
  padding-bottom: 1rem;
}

@media (width < 40rem) {
  /* The wording gets the whole width, below the number, the verdict and the button. */
  summary { flex-wrap: wrap; row-gap: 0.5rem; }
  .entry-row:has(.pin) summary { margin-inline-end: 0; }
  .prompt { order: 1; flex-basis: 100%; }
  summary::after { margin-inline-start: 0; }
}
