.schedule { border-color: var(--go); outline: none; break-inside: auto; }

ol {
  display: grid;
  gap: .5rem;
  margin: 0;
  padding: 0;
  list-style: none;
}

li {
  margin: 0;
  padding: .1rem 0 .1rem .75rem;
  border-left: 4px solid var(--go);
  break-inside: avoid;
}

.lit { border-left-color: var(--ember); }
li, p { overflow-wrap: anywhere; }
strong { font-size: 1.1rem; }
p { margin: 0; font-size: .875rem; }
.beware { color: var(--wait); }
.nothing { font-size: 1rem; }

.pick {
  display: flex;
  flex-wrap: wrap;
  align-items: center;
  gap: .25rem .6rem;
  font-size: .875rem;
}

.pick select { width: auto; }

@media print {
  .pick select {
    height: auto;
    min-height: 0;
    padding: 0;
    border: none;
    appearance: none;
    background: none;
    box-shadow: none;
    font: inherit;
  }

  .pick { column-gap: .3rem; }
  .pick span::after { content: ":"; }
}
