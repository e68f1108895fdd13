.controls {
  display: flex;
  flex-flow: column;
  align-items: stretch;
  justify-content: space-between;
  gap: 1.1rem;
  margin: 0;
  padding: 1.1rem;
  border: 0;
  border-radius: 1.25rem;
  background: var(--card);
}

h2 {
  display: flex;
  align-items: baseline;
  justify-content: space-between;
  margin: 0 0 0.5rem;
  color: var(--muted-foreground);
  font-size: 0.8rem;
  letter-spacing: 0.08em;
  text-transform: uppercase;
}

h2 span { color: var(--foreground); font-size: 1.05rem; letter-spacing: 0; text-transform: none; }
p { margin: 0.5rem 0 0; color: var(--muted-foreground); font-size: 0.85rem; }
p button { color: var(--yellow); font-size: inherit; }
input[type="range"] { width: 100%; }

.program {
  display: grid;
  grid-template-columns: auto 1fr auto;
  align-items: center;
  gap: 0.65rem;
  width: auto;
  margin-top: 0.4rem;
  padding: 0.55rem 0.7rem;
  border: 2px solid transparent;
  border-radius: 0.75rem;
  background: var(--muted);
  cursor: pointer;
}

.program:hover { border-color: var(--border); }
.program:has(:checked) { border-color: var(--yellow); }
.program small { display: block; }
.program b { overflow-wrap: anywhere; }

/* An own program's dots take its hint's place, to leave room for its buttons. */
.own { display: grid; grid-template-columns: minmax(0, 1fr) auto auto; align-items: center; gap: 0.15rem; }
.own button { margin-top: 0.4rem; }
.own .program { grid-template-columns: auto minmax(0, 1fr); row-gap: 0.15rem; }
.own .program input { grid-row: span 2; }
.own .program small { display: none; }

#new-program { width: 100%; margin-top: 0.6rem; }

.ladder { display: flex; justify-content: space-between; margin: 0; padding: 0; list-style: none; }

.ladder li {
  display: grid;
  place-items: center;
  width: 2.3rem;
  aspect-ratio: 1;
  margin: 0;
  border: 2px dashed var(--border);
  border-radius: 50%;
  color: var(--muted-foreground);
  font-weight: 700;
}

.ladder .passed { border: 2px solid var(--blue); color: var(--blue); }
.ladder .reached { border: 0; background: var(--blue); color: var(--ink); }

/* Beside the picture, the panel takes the stage's height, and the list scrolls in what's left. */
@media (min-width: 56rem) {
  .choice { display: flex; flex: 1 0 auto; flex-direction: column; height: 25rem; }
  .choice > * { flex: none; }
  .choice h2 { margin-bottom: 0.1rem; }
  .choice [role="radiogroup"] { flex: 0 1 auto; margin-inline: -0.5rem; padding-inline: 0.5rem; overflow-y: auto; scrollbar-width: thin; scrollbar-color: var(--input) transparent; }

  /* There's always room for "Shorten it", or the list would shift as a program was chosen. */
  .ladder + p { min-height: 2lh; }

  .device { grid-column: 1 / -1; flex-direction: row; align-items: center; }
  .device h2 { justify-content: start; gap: 0.75rem; margin: 0; }
  .device p { margin-top: 0.2rem; }
}
