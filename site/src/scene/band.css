.white { fill: white; }
.coral { fill: var(--coral); }
.yellow { fill: var(--yellow); }
.green { fill: var(--green); }
.lilac { fill: var(--lilac); }
.blue { fill: var(--blue); }
.pupil { fill: var(--ink); stroke: none; }
.brand-name { fill: var(--ink); stroke: none; font-size: 17px; font-weight: 900; text-anchor: middle; }
