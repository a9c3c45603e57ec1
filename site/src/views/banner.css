.banner {
  display: flex;
  flex-wrap: wrap;
  align-items: center;
  gap: .35rem .6rem;
  padding: .35rem .5rem .35rem .85rem;
  border: 1px solid var(--border);
  border-radius: var(--radius);
  background: var(--card);
  font-size: .875rem;
}

.banner p { flex: 1 1 20rem; margin: 0; }

.example {
  border-color: color-mix(in srgb, var(--wait) 30%, transparent);
  background: var(--wait-wash);
}

.switch { background: var(--foreground); color: var(--background); }

@media print {
  button { display: none; }
}
