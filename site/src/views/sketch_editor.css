.sketch { touch-action: none; }
.handle { outline: none; cursor: move; }
.handle:focus-visible { filter: drop-shadow(0 0 22px var(--ember)); }

.field {
  fill: color-mix(in srgb, var(--ink) 12%, var(--grass));
  stroke: var(--ink);
  stroke-linejoin: round;
  stroke-width: 8;
}

.selected .field { fill: color-mix(in srgb, var(--ember) 22%, var(--grass)); }
.selected { --road: var(--ember); }
.verge { fill: none; stroke: transparent; stroke-width: 140; }
.corner { fill: var(--card); stroke: var(--ember); stroke-width: 16; }
.corner.chosen { fill: var(--ember); }

.middle {
  fill: var(--card);
  stroke: var(--ink);
  stroke-width: 6;
  cursor: copy;
}

.plus { stroke: var(--ink); stroke-width: 9; pointer-events: none; }
