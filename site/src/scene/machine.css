.enamel { fill: white; }
.panel, .chrome { fill: #d3e4e8; }
.rubber { fill: var(--ink); }
.lamp { fill: var(--coral); }
.cheek { fill: #ffc2b8; stroke: none; }
.water { fill: #2a9fd8; }
.suds { fill: #d8f3ff; stroke: none; }
.glint { fill: none; stroke: white; stroke-width: 6; opacity: 0.6; }

.feather-0 { fill: var(--yellow); }
.feather-1 { fill: var(--green); }
.feather-2 { fill: var(--coral); }

.display {
  fill: #8dffcf;
  stroke: none;
  font: 700 20px ui-monospace, monospace;
  letter-spacing: 2px;
  text-anchor: middle;
  text-transform: uppercase;
}
