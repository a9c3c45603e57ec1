.permit { display: flex; gap: .6rem; margin: 0; padding: .7rem .85rem; border: 1px solid var(--border); border-radius: var(--radius); background: var(--muted); font-size: .875rem; }
.permit :global(svg) { flex: none; margin-top: .15rem; color: var(--ember); }

.verdict { display: grid; gap: .5rem; padding: .85rem 1rem; border: 1px solid var(--border); border-radius: var(--radius); background: var(--card); break-inside: avoid; }
.verdict header { display: flex; align-items: baseline; justify-content: space-between; gap: .75rem; }
.verdict h3 { margin: 0; font-size: 1.15rem; overflow-wrap: anywhere; }
.standing { flex: none; color: var(--standing); font-size: .75rem; font-weight: 700; letter-spacing: .05em; text-transform: uppercase; }

ul { display: grid; gap: .4rem; margin: 0; padding: 0; list-style: none; }
li { margin: 0; }
small { display: block; color: var(--muted-foreground); }
.windows li { padding: .5rem .75rem; border-radius: var(--radius); background: var(--go-wash); }
.windows strong { font-size: 1.1rem; }
.closest { margin: 0; color: var(--muted-foreground); font-size: .8125rem; font-style: italic; }
