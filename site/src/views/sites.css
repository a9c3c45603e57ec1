.question {
  display: grid;
  grid-template-columns: minmax(0, 1fr) 4.5rem 1.5rem;
  align-items: center;
  gap: .5rem;
  font-weight: 500;
  line-height: 1.25;
}

.question > :global(:not(small)) { grid-column: auto; }
.question.short small { color: var(--stop); font-weight: 600; }

.question small {
  display: block;
  color: var(--muted-foreground);
  font-weight: 400;
}

.skipped {
  margin: 0;
  color: var(--muted-foreground);
  font-size: .875rem;
}
