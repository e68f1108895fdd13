.dots { display: flex; align-items: center; gap: 1px; }
.dots i { width: 4px; height: 4px; border-radius: 2px; background: #4d7783; }
.dots i:nth-child(4n) { margin-right: 3px; }
.dots .stroke { height: 16px; background: var(--coral); }
