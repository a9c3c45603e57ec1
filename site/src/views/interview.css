.steps { display: flex; width: 100%; scroll-margin-top: 6rem; }

.steps :global([role="tab"]) {
  flex: 1 1 auto;
  gap: .4rem;
  justify-content: center;
  padding-inline: .3rem;
}

.count {
  display: inline-grid;
  flex: none;
  width: 1.3rem;
  height: 1.3rem;
  place-items: center;
  border-radius: 50%;
  background: color-mix(in srgb, var(--foreground) 10%, transparent);
  font-size: .75rem;
  font-weight: 700;
}

.count.open { background: var(--wait); color: var(--paper); }
.questions { outline: none; }
.next { align-self: flex-end; }
.begin { align-self: flex-start; }

@media (max-width: 32rem) {
  .steps { gap: 0; }

  .steps :global([role="tab"]) {
    flex-direction: column;
    gap: .1rem;
    height: auto;
    padding-block: .3rem;
    font-size: .8125rem;
  }
}

@media print {
  .steps, .next { display: none; }
}
