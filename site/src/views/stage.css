#stage { display: flex; align-self: start; flex-direction: column; overflow: hidden; border-radius: 1.25rem; background: var(--card); scroll-margin: 1rem; }

#pad {
  position: relative;
  display: block;
  width: 100%;
  padding: 0;
  overflow: hidden;
  border-radius: 1.25rem 1.25rem 0 0;
  outline-offset: -3px;
  cursor: pointer;
  touch-action: manipulation;
  user-select: none;
  -webkit-user-select: none;
  -webkit-tap-highlight-color: transparent;
}

#pad.in-round { touch-action: none; }

.bubble {
  position: absolute;
  bottom: 22%;
  width: 7%;
  aspect-ratio: 1;
  border: 3px solid #2a9fd8;
  border-radius: 50%;
  background: radial-gradient(circle at 32% 30%, white 0 12%, #d8f3ffa0 15%);
  opacity: 0;
  pointer-events: none;
  animation: float-up 1.1s ease-out;
}

@keyframes float-up {
  from { opacity: 1; }
  60% { opacity: 0.8; }
  to { transform: translateY(-420%) scale(0.6); }
}

.cycle { display: flex; gap: 2px; margin: 0; padding: 0; list-style: none; }
.cycle li { flex: 1; margin: 0; padding: 0.5rem 0.25rem; background: var(--muted); color: var(--muted-foreground); text-align: center; }
.cycle b { letter-spacing: 0.08em; text-transform: uppercase; }
.cycle [aria-current="step"] { background: var(--yellow); color: var(--ink); }

.console { display: flex; flex: 1; flex-wrap: wrap; align-content: center; align-items: center; gap: 0.75rem 1rem; padding: 0.9rem 1.1rem; }
.cue { display: flex; flex: 999 1 16rem; align-items: center; min-height: 2lh; margin: 0; font-size: 1.05rem; }
.buttons { display: grid; flex: 1 1 20rem; grid-template-columns: 1fr 1fr; gap: 0.6rem; }
.buttons button { min-height: 3rem; font-weight: 700; }

@media (max-width: 32rem) {
  .cycle b { display: block; }
}
