.plan { --gap: 1.25rem; display: grid; grid-template-columns: 19rem minmax(0, 1fr); gap: 1.25rem; align-items: start; }
.format { display: grid; grid-template-columns: 1fr 1fr; gap: 0.75rem; }
.format input { width: 100%; font-size: 1.3rem; }
.start { margin: 0; min-height: 3rem; font-size: 1.1rem; }

/* Below this, the table of topics wouldn't fit beside the form. */
@media (width < 72rem) {
  .plan { grid-template-columns: minmax(0, 1fr); }
}
