.score { display: inline-flex; align-items: center; gap: 0.25rem; }
.track { width: 4rem; height: 0.4rem; border-radius: 1rem; background: var(--accent); overflow: hidden; }
.track span { display: block; height: 100%; background: var(--primary-text); }
.figure { min-width: 2.5rem; text-align: end; }
