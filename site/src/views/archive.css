.old-letters {
  width: 50rem;
  max-width: calc(100vw - 1.5rem);
  background: var(--linen);
  color: var(--ink);
}

header {
  display: flex;
  justify-content: space-between;
  align-items: center;
  gap: 1rem;
  margin-bottom: 1rem;
}

h2 { font: 500 1.5rem var(--font-serif) }

.pair { display: grid; grid-template-columns: 2fr 3fr; gap: 1.25rem; align-items: start }

.yours {
  display: grid;
  gap: 0.7rem;
  padding: 1.25rem;
  background: var(--paper);
  box-shadow: var(--lift);
  font: italic 1.1rem/1.3 var(--font-serif);
}

.dear { font-size: 1.3rem }
.signed { text-align: right }

@media (max-width: 46rem) {
  .pair { grid-template-columns: 1fr }
}
