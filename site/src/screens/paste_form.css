.paste {
  --code-min-height: 17rem;
  --code-max-height: 26rem;
  display: grid;
  grid-template-columns: minmax(0, 1fr) 18rem;
  gap: 1.5rem;
  align-items: start;
}

aside { display: grid; gap: 0.5rem; font-size: 0.85rem; }
aside > * { margin: 0; }
aside h3 { font-size: 1rem; }
aside pre { font-size: 0.75rem; line-height: 1.45; }
.found { color: var(--success); font-weight: 600; }
.disputes { max-height: 16rem; overflow-y: auto; overflow-wrap: anywhere; }

@media (width < 48rem) {
  .paste { grid-template-columns: minmax(0, 1fr); }
}
