.hero { display: grid; grid-template-columns: minmax(0, 4fr) minmax(0, 5fr); gap: 3rem; align-items: center; padding-block: 1rem; }
h1 { font-size: clamp(2.1rem, 4.5vw, 3.3rem); line-height: 1.05; }
h2 { font-size: 1.25rem; }
.lead { font-size: 1.15rem; }
.row > * { min-height: 2.75rem; padding-inline: 1.1rem; }

.steps { display: grid; grid-template-columns: repeat(auto-fit, minmax(13rem, 1fr)); gap: 1.5rem; padding: 0; list-style: none; }
.steps li { margin: 0; }
.steps h2 { display: flex; align-items: center; gap: 0.5rem; }
.steps p { margin-top: 0.4rem; }
.steps .bubble { font: 600 0.9rem var(--font-sans); }

@media (width < 60rem) {
  .hero { grid-template-columns: minmax(0, 1fr); gap: 1.5rem; }
}
