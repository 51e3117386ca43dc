.comparison {
  --row-background: var(--paper);
  margin: 0;
  padding: 0.25rem 1rem;
  background: var(--paper);
  box-shadow: var(--lift);
}

.pictured-fact, .learned, .actual { font: 1.08rem/1.25 var(--font-serif); white-space: normal }
.denied { text-decoration: line-through }

.actual { display: inline-flex; align-items: baseline; gap: 0.5rem; color: var(--moss) }
.wrong { color: var(--terracotta) }

.word { white-space: nowrap }

/* A third of a phone is too narrow for "earthenware", so Hester goes under your picture. */
@media (max-width: 34rem) {
  .comparison :global(td:nth-child(2)) { flex-basis: 60% }
  .comparison :global(td:last-child) { flex-basis: 100% }
}
