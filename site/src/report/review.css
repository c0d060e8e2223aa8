.entry { margin: 0; padding: 0; border: 0; border-bottom: 1px solid var(--border); border-radius: 0; }
summary { display: flex; align-items: center; gap: 0.75rem; padding-block: 0.6rem; font-weight: 400; }
.bubble { border-color: var(--verdict); background: var(--verdict); color: var(--card); }
.prompt { flex: 1; }
.verdict { color: var(--verdict); font-size: 0.85rem; font-weight: 600; }

.body {
  display: grid;
  grid-template-columns: repeat(auto-fit, minmax(min(18rem, 100%), 1fr));
  gap: 1rem 1.5rem;
  align-items: start;
  padding-bottom: 1rem;
}

@media (width < 40rem) {
  .verdict { width: 3.6rem; font-size: 0.75rem; }
}
