/* Two lines are kept for the prompt, so that the options seldom move between questions. */
.prompt { min-height: 2lh; font-weight: 400; line-height: 1.35; letter-spacing: 0; text-wrap: wrap; }

.option { padding: 0.75rem 1rem; font-size: 1.08rem; }
.eyebrow { margin: 0; }
.flag[aria-pressed="true"] { background: var(--warning-soft); color: var(--warning); }
.flag[aria-pressed="true"] :global(svg) { fill: currentColor; }

.refusal { padding: 0.1rem 0.5rem; border-radius: var(--radius); background: var(--warning-soft); color: var(--warning); white-space: nowrap; }
.tick-box { display: grid; flex: none; padding: 0.1rem; border: 1.5px solid var(--input); border-radius: 4px; color: transparent; }
.chosen .tick-box { border-color: var(--tone); background: var(--tone); color: var(--card); }

/* Beside a tick box, the letter is only a label. */
.options .option .tick-box + .bubble { width: 1em; border: 0; background: none; color: inherit; }

/* A line is kept for the hint, so that the options don't move under her finger. */
@media (width < 27rem) {
  .ticks { min-height: 2lh; }
}

@media (hover: hover) {
  .option:not(.chosen):hover { background: var(--muted); }
}

@media (hover: none) {
  .legend { display: none; }
}
