figure { min-width: 0; margin: 0; }
.plot { display: grid; grid-template-columns: auto minmax(0, 1fr); gap: 0.15rem 0.5rem; }
.plot > svg { width: 100%; height: 14rem; border-radius: 0.9rem; background: var(--background); }

.axis, .ends, figcaption, .range { color: var(--muted-foreground); font-size: 0.8rem; }
.axis { display: flex; flex-direction: column; justify-content: space-between; padding-block: 0.55rem; text-align: end; }
.ends { display: flex; grid-column: 2; justify-content: space-between; }

.zone { fill: var(--green); opacity: 0.13; }
.bar { stroke: var(--border); }
.zero { stroke: var(--muted-foreground); stroke-dasharray: 2 5; }
.pulse { fill: none; stroke: var(--yellow); stroke-width: 3; stroke-linejoin: round; vector-effect: non-scaling-stroke; }
.landing { fill: var(--background); stroke: var(--yellow); stroke-width: 3; }
.tap { fill: var(--foreground); stroke: var(--background); }
.missed { fill: var(--coral); font-size: 1.5rem; font-weight: 700; text-anchor: middle; dominant-baseline: central; }

figcaption { display: flex; flex-wrap: wrap; justify-content: end; gap: 0.1rem 1.1rem; margin-top: 0.5rem; }
.key-tap::before { content: "● " / ""; color: var(--foreground); }
.key-missed::before { content: "× " / ""; color: var(--coral); font-weight: 700; }
.key-drift::before { content: "━ " / ""; color: var(--yellow); }
.key-zone::before { content: "■ " / ""; color: #24755f; }

.habit { width: 100%; height: 4.5rem; margin-top: auto; }
.stem { stroke: var(--habit-color); stroke-width: 4; stroke-linecap: round; }
.stem.thin { stroke-width: 1.5; }
.range { text-align: end; }
.playhead { stroke: var(--coral); stroke-width: 3; }
