.figures { display: flex; gap: 1.75rem; margin: 0; }
.figures div { display: block; }
.figures dt { color: var(--muted-foreground); font-size: 0.8rem; }
.figures dd { margin: 0; font-size: 1.5rem; font-weight: 700; line-height: 1.2; }

.marks { display: flex; gap: 2px; border-radius: 6px; overflow: hidden; }

.marks span {
  flex-basis: 0;
  padding-block: 0.3rem;
  background: var(--verdict);
  color: var(--card);
  font-weight: 700;
  text-align: center;
}

.causes { display: grid; grid-template-columns: repeat(4, 1fr); gap: 1.25rem; padding: 0; list-style: none; }
.causes li { display: grid; align-content: start; margin: 0; }
.causes span { color: var(--verdict); font-size: 2rem; }
.causes small, .causes .none, .causes .none span { color: var(--muted-foreground); }

@media (width < 48rem) {
  .causes { grid-template-columns: 1fr 1fr; }
}
