.papers, .topics { display: grid; gap: 1rem; padding: 0; list-style: none; outline: none; }
li { display: grid; margin: 0; }

.papers li { grid-template-columns: 10rem minmax(0, 1fr) 6rem auto; gap: 0.4rem 1rem; align-items: center; }
.papers li > div { display: grid; justify-items: start; }
.papers a { font-weight: 600; }

.topics { grid-template-columns: repeat(auto-fit, minmax(9rem, 1fr)); }

@media (width < 40rem) {
  .papers li { grid-template-columns: 1fr auto auto; }
  .papers li :global(.marks) { grid-area: 2 / 1 / 3 / -1; }
}
