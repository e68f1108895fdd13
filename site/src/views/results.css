#results {
  display: grid;
  grid-template-columns: minmax(0, 1fr);
  gap: 1rem;
  padding: clamp(0.9rem, 2vw, 1.4rem);
  border-radius: 1.25rem;
  outline: none;
  background: var(--card);
  scroll-margin: 1rem;
}

header { display: flex; flex-wrap: wrap; align-items: center; justify-content: space-between; gap: 1rem 1.5rem; }
header button { min-height: 3rem; font-weight: 700; }
h2 { margin: 0; font-size: 1.6rem; font-weight: 800; }
p { margin: 0; }

@media (max-width: 32rem) {
  header button { width: 100%; }
}

#consequence, #delay, .detail { color: var(--muted-foreground); }
#mismatch { padding: 0.7rem 1rem; border-inline-start: 4px solid var(--coral); border-radius: 0.5rem; background: var(--background); }

.checks { display: flex; flex-wrap: wrap; gap: 0.5rem 1.5rem; margin: 0; padding: 0; list-style: none; }
.checks li { display: flex; align-items: center; gap: 0.5rem; margin: 0; color: var(--green); font-weight: 600; }
.checks .failed { color: var(--coral); }
.checks small { display: block; font-weight: 400; }
.checks :global(svg) { width: 1.6rem; height: 1.6rem; }

.findings { display: grid; grid-template-columns: repeat(auto-fit, minmax(13rem, 1fr)); gap: 1rem; }
article { display: flex; flex-direction: column; gap: 0.4rem; padding: 0.9rem 1rem; border-radius: 0.9rem; background: var(--background); }
h3 { margin: 0; color: var(--habit-color); font-size: 0.85rem; letter-spacing: 0.08em; text-transform: uppercase; }
.word { font: 800 1.35rem var(--font-heading); }

.drift { --habit-color: var(--yellow); }
.lilt { --habit-color: var(--lilac); }
.wobble { --habit-color: var(--blue); }

.playback { display: grid; grid-template-columns: minmax(0, 1fr); gap: 1rem; }

@media (min-width: 48rem) {
  .playback { grid-template-columns: minmax(0, 1fr) 18rem; }
}
