.opener { position: relative; display: inline-flex; }
.opener:has(:focus-visible) { outline: 2px solid var(--ring); }
