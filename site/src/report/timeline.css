.timeline { box-sizing: content-box; padding: 0 2.5rem 1.5rem; font-size: 0.75rem; }
.plot { position: relative; height: 100%; }
.plot > * { position: absolute; }
svg { width: 100%; height: 100%; }

.lane { fill: var(--muted); }
.lane.unreached { fill: color-mix(in srgb, var(--input) 40%, transparent); }

/* The outline keeps even the briefest visit visible. */
.visit { fill: var(--verdict); stroke: var(--verdict); vector-effect: non-scaling-stroke; }

.away { border: 1px dotted var(--muted-foreground); background: color-mix(in srgb, var(--card) 65%, transparent); }
.plot .away { display: grid; place-content: center; inset-block: 0; container-type: inline-size; }
.away span { font-weight: 600; }

/* The label runs down a band that's too narrow for it. */
@container (width < 3.2em) {
  .away span { writing-mode: vertical-rl; }
}

.even-pace {
  stroke: var(--foreground);
  stroke-dasharray: 5 4;
  stroke-opacity: 0.55;
  stroke-width: 1.5;
  vector-effect: non-scaling-stroke;
}

.dashes { width: 1.2rem; border-top: 2px dashed var(--muted-foreground); }

.row-name, .row-time, .tick { color: var(--muted-foreground); white-space: nowrap; }
.row-name { right: calc(100% + 0.4rem); translate: 0 -50%; }
.row-time { left: calc(100% + 0.5rem); translate: 0 -50%; }
.tick { top: calc(100% + 0.3rem); translate: -50% 0; }

.change {
  display: grid;
  place-content: center;
  width: 1rem;
  height: 1rem;
  border: 1.5px solid var(--foreground);
  border-radius: 50%;
  background: var(--card);
  color: var(--foreground);
  font-weight: 700;
  line-height: 1;
}

.plot .change { translate: -50% -50%; }

.veil {
  inset-block: 0;
  right: 0;
  border-left: 2px solid var(--foreground);
  background: color-mix(in srgb, var(--card) 78%, transparent);
}
