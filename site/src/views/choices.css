.choose { flex: none; min-width: 5.6rem; }
.chosen { border-color: var(--go); background: var(--go); color: var(--paper); }

@media screen {
  .choices { display: flex; flex-wrap: wrap; gap: .35rem; outline: none; }
}
