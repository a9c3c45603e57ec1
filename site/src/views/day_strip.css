.strip {
  display: grid;
  grid-template-columns: minmax(6.5rem, 10rem) repeat(var(--hours), minmax(1.35rem, 1fr));
  gap: 3px;
  overflow-x: auto;
  padding: 3px;
  font-size: .8125rem;
}

.play { justify-self: start; white-space: nowrap; }

.hour {
  padding: 0;
  border-radius: 4px;
  color: var(--muted-foreground);
  font-size: .75rem;
  line-height: 1.1;
  text-align: center;
}

.hour[aria-pressed="true"] {
  background: var(--foreground);
  color: var(--background);
  font-weight: 600;
}

.name {
  display: block;
  overflow: hidden;
  padding: 0 .4rem;
  border-left: 4px solid var(--standing);
  border-radius: 0;
  text-align: left;
  text-overflow: ellipsis;
  white-space: nowrap;
}

.name[aria-pressed="true"] { background: none; font-weight: 700; }

.square {
  display: grid;
  height: 1.55rem;
  min-height: 0;
  padding: 0;
  place-items: center;
  border-radius: 4px;
  font-weight: 700;
  line-height: 1;
}

.square :global(svg) { width: .9rem; height: .9rem; }
.square.problem { background: var(--stop-wash); color: var(--stop); }

.square[data-mark="in_window"] {
  background: var(--go);
  color: var(--paper);
}

.square.scheduled {
  background: var(--foreground);
  color: var(--background);
}

.square[data-mark="no_window"], .square[data-mark="burned"] {
  background: color-mix(in srgb, var(--foreground) 8%, transparent);
  color: var(--muted-foreground);
}

.square[data-mark="unknown"] {
  background: var(--wait-wash);
  color: var(--wait);
}

.square[aria-pressed="true"] {
  outline: 2px solid var(--foreground);
  outline-offset: 1px;
}

.legend {
  display: flex;
  flex-wrap: wrap;
  gap: .2rem .8rem;
  margin: -.4rem 0 0;
  padding: 0;
  color: var(--muted-foreground);
  font-size: .75rem;
  list-style: none;
}

.legend li {
  display: flex;
  align-items: center;
  gap: .3rem;
  margin: 0;
}

.legend .square { width: 1.15rem; height: 1.15rem; }
.legend :global(svg) { width: .75rem; height: .75rem; }

@media (max-width: 40rem) {
  .hour { font-size: .625rem; word-spacing: 100vw; }
  .play { padding-inline: .4rem; font-size: .75rem; }
}
