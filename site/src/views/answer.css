.permit {
  display: flex;
  gap: .6rem;
  margin: 0;
  padding: .7rem .85rem;
  border: 1px solid var(--border);
  border-radius: var(--radius);
  background: var(--muted);
  font-size: .875rem;
}

.permit :global(svg) {
  flex: none;
  margin-top: .15rem;
  color: var(--ember);
}

ul {
  display: grid;
  gap: .4rem;
  margin: 0;
  padding: 0;
  list-style: none;
}

li { margin: 0; }
small { display: block; color: var(--muted-foreground); }

.windows li { display: flex; align-items: center; gap: .4rem; }

.windows .plain {
  display: block;
  flex: 1;
  min-width: 0;
  padding: .5rem .75rem;
  border-radius: var(--radius);
  background: var(--go-wash);
  text-align: left;
}

.windows .plain:hover { box-shadow: inset 0 0 0 1px var(--go); }
.windows strong { font-size: 1.1rem; }
.caution { margin: 0; color: var(--wait); font-size: .875rem; }

h4 {
  margin: 0;
  color: var(--muted-foreground);
  font-family: var(--font-sans);
  font-size: .8125rem;
}

.left-off { margin: 0; font-size: .875rem; }

.next-move {
  margin: 0;
  color: var(--muted-foreground);
  font-size: .8125rem;
}

@media print {
  .row, .link { display: none; }
}
