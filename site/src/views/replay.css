.replay { display: flex; flex-direction: column; gap: 0.6rem; }
.replay > svg { width: 100%; height: 12rem; border-radius: 0.9rem; background: #fdf3d9; }

button {
  --tone: var(--habit-color, var(--foreground));
  min-height: 2.75rem;
  border: 2px solid var(--tone);
  background: transparent;
  color: var(--tone);
  font-weight: 700;
}

button:hover { background: var(--muted); }
button[aria-pressed="true"] { background: var(--tone); color: var(--ink); }
