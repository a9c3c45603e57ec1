.things {
  display: flex;
  flex-wrap: wrap;
  gap: .35rem;
  outline: none;
}

.thing {
  max-width: 100%;
  border: 1px solid var(--border);
  background: var(--card);
}

.thing[aria-pressed="true"] {
  background: var(--foreground);
  color: var(--background);
}

.add {
  border: 1px dashed var(--ember);
  background: none;
  color: var(--primary-text);
}

.help {
  margin: 0;
  color: var(--muted-foreground);
  font-size: .8125rem;
}


@media (max-width: 60rem) {
  .outlook { order: -1; }
}
