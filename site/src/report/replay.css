.replay { display: grid; grid-template-columns: minmax(0, 1fr) 20rem; gap: 1.5rem; align-items: start; }
.chart { display: grid; gap: 0.6rem; }
.chart :global(.plot) { cursor: pointer; }

/* The slider's thumb lines up with the chart's time axis. */
.chart input { width: auto; margin-inline: 2rem; }

.snapshot { display: grid; gap: 0.6rem; padding: 1rem; border-radius: var(--radius); background: var(--muted); }
.snapshot p { margin: 0; }
.prompt { font-family: var(--font-heading); font-size: 1.15rem; line-height: 1.3; }

@media (width < 60rem) {
  .replay { grid-template-columns: minmax(0, 1fr); }
}
