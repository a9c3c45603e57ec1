h4 {
  margin: .4rem 0 0;
  color: var(--muted-foreground);
  font-family: var(--font-sans);
  font-size: .75rem;
  letter-spacing: .05em;
  text-transform: uppercase;
}

.forewarning { margin: 0; color: var(--wait); font-size: .875rem; }
.copy { justify-self: start; }

.limits {
  display: grid;
  grid-template-columns: repeat(auto-fit, minmax(13.5rem, 1fr));
  gap: .35rem .75rem;
}

.limit {
  display: grid;
  grid-template-columns: minmax(0, 1fr) 3.4rem 2.6rem;
  align-items: center;
  gap: .35rem;
  font-size: .8125rem;
  line-height: 1.2;
}

.limit > :global(:not(small)) { grid-column: auto; }
.approval { margin-top: .4rem; }
.approval input { width: 11rem; }

.rose {
  position: relative;
  display: grid;
  width: 15.5rem;
  height: 15.5rem;
  margin: .25rem auto;
  place-items: center;
}

.rose p {
  width: 6.5rem;
  margin: 0;
  font-family: var(--font-heading);
  font-size: 1.05rem;
  line-height: 1.25;
  text-align: center;
}

.rose button {
  position: absolute;
  display: grid;
  width: 2.35rem;
  height: 2.35rem;
  padding: 0;
  place-items: center;
  border: 1px solid var(--input);
  border-radius: 50%;
  font-size: .6875rem;
  font-weight: 600;
  translate: -50% -50%;
}

.rose button[aria-pressed="true"] {
  border-color: var(--go);
  background: var(--go);
  color: var(--paper);
}
