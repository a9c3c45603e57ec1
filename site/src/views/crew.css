ul, ol { margin: 0; padding: 0; list-style: none; }
li { margin: 0; }
.needs { font-size: .875rem; }

.headcount {
  display: flex;
  align-items: end;
  gap: 3px;
  height: 5rem;
}

.headcount li {
  display: grid;
  flex: 1;
  min-width: 0;
  font-size: .8125rem;
  text-align: center;
}

.headcount small {
  color: var(--muted-foreground);
  font-size: .6875rem;
  line-height: 1.2;
}

.bar {
  min-height: 2px;
  margin-bottom: .2rem;
  border-radius: 3px 3px 0 0;
  background: color-mix(in srgb, var(--ember) 45%, var(--paper));
  transition: height .2s;
}

.members { outline: none; }

.member {
  display: grid;
  grid-template-columns: minmax(0, 1fr) auto 13.5rem auto;
  align-items: center;
  gap: .25rem .6rem;
  min-height: 2.6rem;
  border-top: 1px solid var(--border);
}

.name { font-weight: 600; overflow-wrap: anywhere; }
.no-reply { color: var(--wait); font-weight: 600; }
.rest { align-self: flex-start; }

.new-member {
  display: grid;
  grid-template-columns: minmax(0, 1fr) auto;
  gap: .5rem;
  max-width: none;
}

.new-member p {
  grid-column: 1 / -1;
  margin: 0;
  color: var(--stop);
  font-size: .875rem;
}

@media (max-width: 32rem) {
  .member {
    grid-template-columns: minmax(0, 1fr) auto auto;
    padding-block: .4rem;
  }

  .hours { grid-area: 2 / 1 / auto / -1; }
}
