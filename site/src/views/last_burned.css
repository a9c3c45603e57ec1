.last-burned input { width: 11rem; }

.last-burned input[aria-invalid="true"] {
  border-color: var(--stop);
  background: var(--stop-wash);
}

.last-burned .flaw { color: var(--stop); }
.empty-date { justify-self: start; }
