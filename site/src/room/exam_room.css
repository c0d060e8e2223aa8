.room { min-height: 100dvh; outline: none; }

.room > header {
  position: sticky;
  top: 0;
  z-index: 1;
  display: grid;
  grid-template-columns: 1fr auto 1fr;
  align-items: center;
  padding: 0.6rem max(1rem, 50% - 33rem);
  border-bottom: 1px solid var(--border);
  background: var(--card);
}

.room > header h1 { margin: 0; font-size: 1.3rem; }
.room > header button { justify-self: end; }
[role="timer"] { margin: 0; font-size: 2rem; font-weight: 700; font-variant-numeric: tabular-nums; }

/* The time that has gone, with a notch at each checkpoint. */
.time-bar { position: absolute; inset: auto 0 -2px; height: 4px; }
.time-bar span { position: absolute; height: 100%; background: var(--primary-text); }
.time-bar .notch { top: -3px; width: 3px; height: 10px; background: var(--foreground); }

main {
  display: grid;
  grid-template-columns: minmax(0, 1fr) 20rem;
  gap: 1.25rem;
  align-items: start;
  max-width: 68rem;
  margin: auto;
  padding: 1.5rem 1rem;
}

.sheet { display: grid; grid-template-columns: repeat(auto-fill, minmax(2.3rem, 1fr)); gap: 0.6rem; }
.sheet .bubble { --size: 2.3rem; }
.sheet.long { grid-template-columns: repeat(auto-fill, minmax(1.7rem, 1fr)); gap: 0.35rem; font-size: 0.8rem; }
.sheet.long .bubble { --size: 1.7rem; }
.legend .bubble { --size: 0.9rem; }
.answered { border-color: var(--primary); background: var(--primary); color: var(--primary-foreground); }
.part-answered { border-color: var(--primary-text); background: linear-gradient(to top, color-mix(in srgb, var(--primary-text) 40%, transparent) 50%, transparent 50%); }
.skipped { border-style: dashed; background: var(--accent); }
[aria-current] { box-shadow: 0 0 0 2px var(--card), 0 0 0 4px var(--foreground); }

.flagged::after {
  content: "";
  position: absolute;
  top: -0.3rem;
  right: -0.3rem;
  width: 0.65rem;
  height: 0.65rem;
  border-radius: 50%;
  outline: 2px solid var(--card);
  background: var(--warning-mark);
}

@media (width < 52rem) {
  main { grid-template-columns: minmax(0, 1fr); }
}
