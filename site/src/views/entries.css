.entry {
  width: 100%;
  min-width: 0;
  padding-inline: .2rem;
  font-variant-numeric: tabular-nums;
  text-align: center;
}

.entry[aria-invalid="true"] {
  border-color: var(--stop);
  background: var(--stop-wash);
}

.entry.blank { background: var(--wait-wash); }
.span-entry { display: inline-flex; align-items: center; gap: .4rem; }
.span-entry select { width: auto; }

/* Half of a good answer is often a slip, so the advice waits until the box is left. */
small.advice {
  display: block;
  order: 1;
  grid-column: 1 / -1;
  color: var(--stop);
  font-size: .6875rem;
  line-height: 1.15;
}

.entry:focus + .advice { display: none; }
.unbroken { white-space: nowrap; }
