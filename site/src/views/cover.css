.cover {
  display: grid;
  grid-template-columns: minmax(0, 1fr);
  justify-items: center;
  align-content: center;
  gap: 1.4rem;
  max-width: 58rem;
  min-height: 100dvh;
  margin: 0 auto;
  padding: 1rem 1.25rem 2rem;
}

.samples { display: flex; align-items: end; padding: 0 2vw; border-bottom: 12px solid var(--wood) }
.samples :global(svg) { width: auto; max-width: none; height: min(170px, 18.5vw) }

h1 { font: italic 500 clamp(2rem, 6vw, 3.6rem)/1.05 var(--font-serif); text-align: center }
.premise { max-width: 40rem; font: 1.25rem/1.45 var(--font-serif); text-align: center }
button { min-height: 3rem; margin-bottom: 0.6rem; padding-inline: 1.75rem; font-size: 1.05rem }
.length { font-size: 0.85rem; color: var(--pencil); text-align: center }
