/* The socks have to stay in view on a phone that's held sideways. */
.room { display: block; width: 100%; max-height: max(14rem, 100dvh - 9rem); }

.plaster { fill: #fffaea; }
.tile { fill: #fdf3d9; stroke: #f0dfb4; stroke-width: 3; }
.glaze { fill: #cfe6e4; }
.stone { fill: #f7e7c1; }
.wave { fill: none; stroke: #58b5ad; stroke-width: 17; }
.skirting { fill: #1f7f80; }
.shadow { fill: var(--ink); opacity: 0.25; stroke: none; }

.band, .sock { stroke: var(--ink); stroke-width: 4; stroke-linejoin: round; stroke-linecap: round; }

.line { fill: none; stroke: var(--ink); stroke-width: 2.5; }
.count { fill: #5f6f6c; font-size: 15px; text-anchor: middle; }
.count.beat { fill: var(--ink); font-size: 21px; font-weight: 800; }
.sock { stroke-width: 3; }
.wool { fill: var(--coral); }
.sounding .wool { fill: var(--yellow); }
.cuff { fill: white; }
.peg { fill: #e0a765; stroke-width: 2; }

/* The water rises once and then lies still, so that nothing in the picture keeps time. */
.flood { fill: #0a9be0; opacity: 0.5; transform: translateY(440px); transition: transform 0.2s; }
.soaking .flood { transform: none; transition: transform 0.9s ease-out; }

@media (max-width: 32rem) {
  .count { font-size: 22px; }
  .count.beat { font-size: 28px; }
}

@media (prefers-reduced-motion: reduce) {
  [data-musician], .sock, .band :global(.load) { transform: none; }
  .flood, .soaking .flood { transition: none; }
}
