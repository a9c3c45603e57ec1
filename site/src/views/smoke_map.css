.plume { fill: var(--smoke); fill-opacity: .3; pointer-events: none; }

.field {
  fill: color-mix(in srgb, var(--standing) 27%, var(--grass));
  stroke: var(--standing);
  stroke-linejoin: round;
  stroke-width: 10;
  cursor: pointer;
  transition: fill .25s;
}

.field:hover { fill: color-mix(in srgb, var(--standing) 42%, var(--grass)); }

.sweep {
  animation: sweep 2.8s ease-in-out infinite alternate;
  pointer-events: none;
}

.wedge { fill: var(--smoke); fill-opacity: .25; }

.wisp {
  animation: drift 2.2s linear infinite;
  stroke: var(--smoke);
  stroke-dasharray: 70 110;
  stroke-linecap: round;
  stroke-opacity: .7;
  stroke-width: 13;
}

.wisp:nth-child(odd) { animation-delay: -1.1s; }

@keyframes sweep { to { rotate: var(--swing); } }
@keyframes drift { to { stroke-dashoffset: -180; } }

@media (prefers-reduced-motion: reduce) {
  .sweep { animation: none; rotate: calc(var(--swing) / 2); }
  .wisp { animation: none; }
}

.caption { font-size: .875rem; }
.caption h3 { margin: 0; font-size: 1.05rem; }
.caption p { margin: .1rem 0 0; }
.downwind-edges { color: var(--ember); font-weight: 600; }
.problem { color: var(--stop); }
.beyond { color: var(--wait); }
