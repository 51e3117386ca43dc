.masthead {
  display: grid;
  grid-template-columns: 1.04fr 1.24fr 1.04fr;
  align-items: center;
  gap: 0.4rem 1.5rem;
  max-width: 88rem;
  margin: 0 auto;
  padding: 0.8rem 1.5rem 1rem;
}

h1 { font: italic 500 1.45rem/1.1 var(--font-serif) }
.buttons { display: flex; justify-content: end }

.years { display: flex; align-items: end; gap: 0.75rem }
.years p { flex: none; font-size: 0.8rem; line-height: 1; color: var(--pencil) }
.marks { display: flex; flex: 1; align-items: end; gap: 2px; height: 22px }

i { flex: 1; height: 2px; border-radius: 2px; background: #c2b294; transition: height 0.6s }
.was-closed { height: 6px; background: #5c6470 }
.was-guarded { height: 11px; background: #8d9aa8 }
.was-warm { height: 16px; background: #d9992e }
.was-confiding { height: 22px; background: var(--terracotta) }

@media (max-width: 68rem) {
  .masthead { grid-template-columns: 1fr auto }
  .years { grid-area: 2 / 1 / auto / -1 }
}

@media (max-width: 46rem) {
  .masthead { padding-inline: 0.75rem }
  h1 { font-size: 1.25rem }
}
