h2 { margin: 0.75rem 0; font-size: 1.2rem; font-weight: 800; }
.rhythm { display: block; color: var(--muted-foreground); font-family: ui-monospace, monospace; white-space: nowrap; }
