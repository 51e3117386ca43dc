.her-picture {
  --row-background: var(--paper);
  margin: 0;
  padding: 0.25rem 1rem;
  background: var(--paper);
  box-shadow: var(--lift);
}

.she-has, .she-learned, .you-have { font: 1.08rem/1.25 var(--font-serif); white-space: normal }
.never { font-style: italic; color: var(--pencil) }
small { white-space: nowrap; color: var(--pencil) }

.you-have { color: var(--moss) }
.missed { color: var(--terracotta) }

/* These are whole sentences, so in a narrow window yours goes under hers. */
@media (max-width: 48rem) {
  .her-picture :global(td:nth-child(2)) { flex-basis: 60% }
  .her-picture :global(td:last-child) { flex-basis: 100% }
}
