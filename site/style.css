@import "stet/look";

@palette { color: #ffc93c }

:root {
  --ink: #10303a;
  --coral: #ff7a66;
  --yellow: #ffc93c;
  --green: #45d19a;
  --blue: #5cc4f5;
  --lilac: #c9a4ff;

  --radius: 0.75rem;
  --font-heading: ui-rounded, "Arial Rounded MT Bold", "Trebuchet MS", system-ui, sans-serif;
}

/* The page is always dark, and these turn the palette's grays to deep water. */
:root:has(main.dark) {
  --background: #0a222b;
  --foreground: #fdf6e3;
  --card: #11323d;
  --popover: #11323d;
  --muted: #1a414e;
  --secondary: #1d4855;
  --accent: #214e5c;
  --input: #86aab3;
  --muted-foreground: #a9c6cb;
  --border: #28535f;
  --ring: #ffc93c;
  --primary: #ffc93c;
  --primary-foreground: #10303a;
}

main {
  display: grid;
  grid-template-columns: minmax(0, 1fr);
  gap: 1.25rem;
  max-width: 76rem;
  margin-inline: auto;
  padding: 1.25rem clamp(0.75rem, 3vw, 2rem) 4rem;
}

main > header { display: flex; flex-wrap: wrap; align-items: baseline; gap: 0.25rem 1.25rem; }
main > header p { margin: 0; color: var(--muted-foreground); font-size: 1.05rem; }

h1 { margin: 0; font-size: clamp(1.5rem, 4vw, 2.2rem); font-weight: 800; }
h1 em { color: var(--yellow); font-style: normal; }

.laundry { display: grid; grid-template-columns: minmax(0, 1fr); gap: 1.25rem; }

@media (min-width: 56rem) {
  .laundry { grid-template-columns: minmax(0, 1fr) 22.5rem; }
}
