@import "stet/look";

@palette { color: #27458f; gray: warm }

:root {
  --font-size: 15px;
  --font-heading: "Iowan Old Style", Charter, Georgia, "Liberation Serif", serif;
  --radius: 8px;
  --desk: light-dark(#f6f3ec, #151412);
}

body { background: var(--desk); }
main.flow { display: grid; grid-template-columns: minmax(0, 1fr); align-content: start; gap: 1.25rem; max-width: 72rem; }
main.flow > *, .panel > * { margin-block: 0; }
h1 { font-size: 2.2rem; line-height: 1.15; }
h2 { font-family: var(--font-heading); font-size: 1.45rem; }

/* A sheet of paper on the desk. */
.panel {
  --background: var(--card);
  display: grid;
  grid-template-columns: minmax(0, 1fr);
  align-content: start;
  gap: 1rem;
  margin: 0;
  padding: clamp(1rem, 3vw, 1.75rem);
  border: 1px solid var(--border);
  border-radius: 12px;
  background: var(--card);
}

.notice {
  display: grid;
  justify-items: start;
  gap: 0.5rem;
  padding: 0.75rem 1rem;
  border-radius: var(--radius);
  background: var(--warning-soft);
}

.notice ul { margin: 0; padding-inline-start: 1.2rem; }
