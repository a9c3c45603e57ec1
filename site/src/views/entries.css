.entry { width: 100%; min-width: 0; padding-inline: .2rem; font-variant-numeric: tabular-nums; text-align: center; }
.entry[aria-invalid="true"] { border-color: var(--stop); background: var(--stop-wash); }
.entry.blank { background: var(--wait-wash); }
.span-entry { display: inline-flex; align-items: center; gap: .4rem; }
.span-entry select { width: auto; }
