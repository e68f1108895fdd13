/* It hangs from the top, so that a warning doesn't move the socks from under the pointer. */
:global(#pegging) { width: min(46rem, 100vw - 1rem); max-width: none; max-height: 92dvh; margin-top: 4dvh; }

h2, p { margin: 0; }
[role="alert"] { display: grid; gap: 0.5rem; }
[role="alert"]:empty, [role="status"]:empty { position: absolute; }
#hear-draft { margin-inline-end: auto; }

.washing {
  display: grid;
  grid-template-columns: repeat(16, minmax(0, 1fr));
  overflow: hidden;
  border-radius: 0.75rem;
  background: #fffaea;
}

.place {
  display: block;
  padding: 0.4rem 0 0.3rem;
  border-radius: 0;
  color: #5f6f6c;
  text-align: center;
  outline-color: var(--ink);
  outline-offset: -3px;
  cursor: pointer;
  touch-action: manipulation;
}

.place:hover { background: #fdf3d9; }
.place.beat { background: #f7e7c1; color: var(--ink); font-weight: 800; }
.place.sounding { background: var(--yellow); }
.place span { display: block; padding-bottom: 0.4rem; border-bottom: 2px solid var(--ink); }

.place svg {
  display: block;
  width: 100%;
  height: 3.75rem;
  margin-top: -0.5rem;
  stroke: var(--ink);
  stroke-width: 3;
  stroke-linejoin: round;
}

.place[aria-pressed="false"] svg { opacity: 0.1; filter: grayscale(1); }

/* Two beats to a row leave each place wide enough for a finger. */
@media (max-width: 42rem) {
  .washing { grid-template-columns: repeat(8, minmax(0, 1fr)); }
}
