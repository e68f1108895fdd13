h2 { margin: 0.75rem 0; font-size: 1.2rem; font-weight: 800; }
.rhythm { margin-top: 0.2rem; }
.why-not { display: inline-block; min-width: 5.5rem; padding-block: 0.2rem; color: var(--muted-foreground); white-space: normal; }

/* Too wide for cards and too narrow for the table's usual spacing, which would push Again out of view. */
@media (48rem < width < 76rem) {
  #history :global(:is(th, td):not(:last-child)) { padding-inline: 0.4rem; }
  #history :global(:is(th, td):last-child) { padding-inline-start: 0; }
  #history :global(td.wrap) { min-width: 6rem; overflow-wrap: anywhere; }
}
