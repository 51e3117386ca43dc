.denied { text-decoration: line-through }
.marked { display: inline-flex; align-items: baseline; gap: 0.5rem }

/* A third of a phone is too narrow for "earthenware", so Hester goes under your picture. */
@media (max-width: 34rem) {
  .comparison :global(td:nth-child(2)) { flex-basis: 60% }
  .comparison :global(td:last-child) { flex-basis: 100% }
}
