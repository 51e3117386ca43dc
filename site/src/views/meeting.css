.meeting {
  display: grid;
  grid-template-columns: minmax(0, 1fr);
  gap: 1.5rem;
  max-width: 78rem;
  margin: 0 auto;
  padding: 0 1.5rem 4rem;
}

header {
  display: grid;
  justify-items: center;
  gap: 0.4rem;
  text-align: center;
  scroll-margin-top: 6rem;
}

h2 { font: italic 500 clamp(1.7rem, 4vw, 2.4rem)/1.1 var(--font-serif) }
.story { max-width: 52rem; font: 1.12rem/1.4 var(--font-serif) }

.likenesses { display: grid; grid-template-columns: 1fr 1fr; gap: 1.75rem; padding: 0 2rem }

figure {
  margin: 0;
  padding: 0.6rem 0.6rem 0.35rem;
  background: var(--paper);
  box-shadow: var(--lift);
}

figcaption {
  margin-top: 0.3rem;
  font: italic 1.1rem var(--font-serif);
  color: var(--ink);
  text-align: center;
}

.pictured { rotate: -1deg }
.woman :global(svg.portrait) { animation: develop 2.4s ease-out }

dl {
  display: grid;
  grid-auto-flow: column;
  grid-auto-columns: 1fr;
  gap: 1rem;
  margin: 0;
  text-align: center;
}

dl > div { display: flex; flex-direction: column-reverse; justify-content: start }
dt { font-size: 0.9rem; font-weight: 400; color: var(--pencil) }
dd { margin: 0; font: 1.2rem var(--font-serif) }
dd b { font-size: 2.4rem; font-weight: 500; color: var(--terracotta) }

section { display: grid; grid-template-columns: minmax(0, 1fr); gap: 0.75rem; margin-top: 1.75rem }
h3 { font: italic 500 1.7rem/1.15 var(--font-serif); text-align: center }

@keyframes develop {
  from { opacity: 0; filter: sepia(1) blur(4px) }
}

@media (max-width: 46rem) {
  .meeting { padding-inline: 0.75rem }
  .likenesses { grid-template-columns: 1fr; gap: 1rem; padding: 0 }
  dl { grid-auto-flow: row; grid-template-columns: 1fr 1fr }
  dl > div:nth-child(5) { grid-column: span 2 }
}
