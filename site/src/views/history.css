h2 { margin: 0.75rem 0; font-size: 1.2rem; font-weight: 800; }
.rhythm { margin-top: 0.2rem; }
.why-not { display: block; color: var(--muted-foreground); white-space: normal; }
