.forecast {
  margin-inline: 0;
  padding-inline: 0;
  border: 1px solid var(--border);
  border-radius: var(--radius);
}

.forecast :global(table) { width: 100%; table-layout: fixed; }

.forecast :global(th), .forecast :global(td) {
  height: auto;
  padding: .2rem;
  text-align: center;
  vertical-align: middle;
  white-space: normal;
}

.forecast :global(th) { padding-block: .45rem; font-size: .75rem; }
.forecast :global(th:nth-child(6)) { width: 21%; }
.forecast :global(th:nth-child(7)) { width: 9%; }

.hour {
  display: block;
  padding: .15rem 0;
  border-radius: 4px;
  font-size: .8125rem;
  white-space: nowrap;
}

.hour.shown {
  background: var(--foreground);
  color: var(--background);
  font-weight: 600;
}

.slip { margin: 0; color: var(--stop); font-size: .875rem; }

.key {
  margin: -.4rem 0 0;
  color: var(--muted-foreground);
  font-size: .8125rem;
}

.key u, .forecast :global([data-outside="true"]) {
  color: var(--stop);
  font-weight: 600;
  text-decoration: underline;
  text-underline-offset: 3px;
}

@media (max-width: 32rem) {
  .forecast :global(th:nth-child(1)) { width: 13.5%; }
  .forecast :global(th:nth-child(4)) { width: 16.5%; }
  .forecast :global(th:nth-child(6)) { width: 25%; }
  .forecast :global(td) { padding-inline: .1rem; }
}
