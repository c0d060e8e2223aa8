/* Two lines are kept for the prompt, so that the options seldom move between questions. */
.prompt { min-height: 2lh; font-weight: 400; line-height: 1.35; letter-spacing: 0; text-wrap: wrap; }

.option { padding: 0.75rem 1rem; font-size: 1.08rem; }
.eyebrow { margin: 0; }
.flag[aria-pressed="true"] { background: var(--warning-soft); color: var(--warning); }
.flag[aria-pressed="true"] :global(svg) { fill: currentColor; }

@media (hover: hover) {
  .option:not(.chosen):hover { background: var(--muted); }
}

@media (hover: none) {
  .legend { display: none; }
}
