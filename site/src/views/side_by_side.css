.side-by-side {
  --row-background: var(--paper);
  margin: 0;
  padding: 0.25rem 1rem;
  background: var(--paper);
  box-shadow: var(--lift);
}

.believed, .learned, .actual { font: 1.08rem/1.25 var(--font-serif); white-space: normal }

.actual { color: var(--moss) }
.wrong { color: var(--terracotta) }

.word { white-space: nowrap }
