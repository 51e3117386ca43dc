.dated, .never { display: block }
.never { font-style: italic; color: var(--pencil) }
small { white-space: nowrap; color: var(--pencil) }

/* These are whole sentences, so in a narrow window yours goes under hers. */
@media (max-width: 48rem) {
  .her-picture :global(td:nth-child(2)) { flex-basis: 60% }
  .her-picture :global(td:last-child) { flex-basis: 100% }
}
