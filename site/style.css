@import "stet/look";

@palette { color: #27458f; gray: warm }

:root {
  --font-size: 15px;
  --font-heading: "Iowan Old Style", Charter, Georgia, "Liberation Serif", serif;
  --radius: 8px;
  --desk: light-dark(#f6f3ec, #151412);
}

body { background: var(--desk); }
main.flow { display: grid; grid-template-columns: minmax(0, 1fr); align-content: start; gap: 1.25rem; }
main.flow > *, .panel > :not(dialog) { margin-block: 0; }
h1 { font-size: 2.2rem; line-height: 1.15; }
h2 { font-family: var(--font-heading); font-size: 1.45rem; }

/* A sheet of paper on the desk. */
.panel {
  display: grid;
  grid-template-columns: minmax(0, 1fr);
  align-content: start;
  gap: 1rem;
  margin: 0;
  padding: clamp(1rem, 3vw, 1.75rem);
  border: 1px solid var(--border);
  border-radius: 12px;
  background: var(--card);
}

.panel > header { display: flex; flex-wrap: wrap; align-items: center; justify-content: space-between; gap: 0.5rem 1rem; }
.panel tr { --row-background: var(--card); }
.panel th { background: var(--card); }
.questions td.answer { min-width: 8rem; white-space: normal; overflow-wrap: anywhere; }
.list small { white-space: normal; }

.pair { display: grid; grid-template-columns: repeat(auto-fit, minmax(min(22rem, 100%), 1fr)); gap: 1.25rem; }

.notice {
  display: grid;
  justify-items: start;
  gap: 0.5rem;
  padding: 0.75rem 1rem;
  border-radius: var(--radius);
  background: var(--warning-soft);
}

.notice ul { margin: 0; padding-inline-start: 1.2rem; }

.eyebrow { color: var(--muted-foreground); font-size: 0.85rem; font-weight: 600; }
.prompt { white-space: pre-wrap; overflow-wrap: anywhere; }

.legend { display: flex; flex-wrap: wrap; gap: 0.3rem 0.9rem; padding: 0; color: var(--muted-foreground); font-size: 0.8rem; }
.legend li { display: flex; align-items: center; gap: 0.35rem; margin: 0; }

/* The options look like those of an answer sheet, on the paper and in its report. */
.options { display: grid; gap: 0.5rem; margin: 0; padding: 0; }

.option {
  --tone: var(--primary-text);
  display: flex;
  align-items: center;
  justify-content: start;
  gap: 0.75rem;
  margin: 0;
  padding: 0.35rem 0.6rem;
  border: 1px solid var(--border);
  border-radius: var(--radius);
  text-align: start;
  white-space: pre-wrap;
  overflow-wrap: anywhere;
}

.option.chosen { border-color: var(--tone); background: color-mix(in srgb, var(--tone) 9%, transparent); }
.option.chosen .bubble { border-color: var(--tone); background: var(--tone); color: var(--card); }

.bubble {
  --size: 1.8em;
  position: relative;
  display: inline-grid;
  place-content: center;
  flex: none;
  width: var(--size);
  height: var(--size);
  min-height: 0;
  border: 1.5px solid var(--input);
  border-radius: 50%;
  font-size: 0.9em;
  font-weight: 600;
}

.checkpoints { display: grid; gap: 0.75rem; padding: 0; list-style: none; }
.checkpoints li { display: grid; margin: 0; padding-inline-start: 0.8rem; border-inline-start: 3px solid var(--primary-text); }
.checkpoints .met { border-color: var(--success-mark); color: var(--success); }
.checkpoints .missed { border-color: var(--destructive); color: var(--destructive); }

/* Each verdict has one color, wherever it's drawn. */
.is-right { --verdict: light-dark(#24805a, #62c596); }
.is-unknown { --verdict: light-dark(#3a5cc4, #8aa6f7); }
.is-rushed { --verdict: light-dark(#c2610a, #f3a74e); }
.is-second_guessed { --verdict: light-dark(#b5327f, #f087c3); }
.is-unreached { --verdict: light-dark(#78736b, #9c978e); }

.swatch { width: 0.8rem; height: 0.8rem; border-radius: 3px; background: var(--verdict); }
