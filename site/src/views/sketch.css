.ground { fill: var(--grass); }
.tufts { fill: url(#tufts); }

.tuft {
  fill: none;
  stroke: var(--ink);
  stroke-linecap: round;
  stroke-opacity: .11;
  stroke-width: 7;
}

.survey {
  stroke: var(--ink);
  stroke-dasharray: 30 30;
  stroke-opacity: .13;
  stroke-width: 6;
}

.scale { fill: none; stroke: var(--ink); stroke-width: 10; }
.north { fill: var(--ink); }

text {
  fill: var(--ink);
  font-size: var(--map-text);
  paint-order: stroke;
  pointer-events: none;
  stroke: var(--grass);
  stroke-linejoin: round;
  stroke-width: 20;
  text-anchor: middle;
}

.field-name {
  font-family: var(--font-heading);
  font-size: calc(var(--map-text) * 1.1);
  font-weight: 700;
}

.place { --mark: var(--road); }

.road {
  fill: none;
  stroke: var(--mark);
  stroke-linejoin: round;
  stroke-width: 46;
}

.road-line {
  fill: none;
  stroke: var(--grass);
  stroke-dasharray: 55 45;
  stroke-width: 7;
}

.building {
  fill: var(--mark);
  stroke: var(--grass);
  stroke-linejoin: round;
  stroke-width: 8;
}

.halo { fill: transparent; }
.in-smoke { --mark: var(--stop); }
.in-smoke text { fill: var(--stop); font-weight: 700; }

.in-smoke .halo {
  fill: var(--stop-wash);
  stroke: var(--stop);
  stroke-width: 12;
}

.edge { pointer-events: none; }

.edge polyline {
  fill: none;
  stroke: var(--ink);
  stroke-linecap: round;
  stroke-width: 14;
}

.edge text { font-weight: 700; }
.downwind polyline { stroke: var(--ember); stroke-width: 38; }
.downwind text { fill: var(--ember); }
