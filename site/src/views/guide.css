.ways { display: grid; grid-template-columns: repeat(3, 1fr); gap: 1rem; margin: 0 }
.ways > div { padding: 0.8rem 1rem; background: var(--paper); box-shadow: var(--lift) }
dt { font: italic 500 1.3rem var(--font-serif); color: var(--terracotta) }
dd { margin: 0.2rem 0 0; font: 1rem/1.35 var(--font-serif); color: var(--ink) }

.guide {
  width: 46rem;
  max-width: calc(100vw - 1.5rem);
  background: var(--linen);
  color: var(--ink);
}

.guide > * + *, .guide .ways { margin-top: 0.9rem }
h2 { font: 500 1.6rem var(--font-serif) }
p { font: 1.05rem/1.4 var(--font-serif) }
.signs { font-family: var(--font-sans); letter-spacing: 1px; white-space: nowrap }

@media (max-width: 40rem) {
  .ways { grid-template-columns: 1fr; gap: 0.6rem }
}
