.permit { display: flex; gap: .6rem; margin: 0; padding: .7rem .85rem; border: 1px solid var(--border); border-radius: var(--radius); background: var(--muted); font-size: .875rem; }
.permit :global(svg) { flex: none; margin-top: .15rem; color: var(--ember); }

ul { display: grid; gap: .4rem; margin: 0; padding: 0; list-style: none; }
li { margin: 0; }
small { display: block; color: var(--muted-foreground); }
.windows li { padding: .5rem .75rem; border-radius: var(--radius); background: var(--go-wash); }
.windows strong { font-size: 1.1rem; }
.closest { margin: 0; color: var(--muted-foreground); font-size: .8125rem; font-style: italic; }
