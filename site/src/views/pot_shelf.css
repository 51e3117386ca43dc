/* Every pot is drawn `--pot` high and as wide as that makes it, so they're all to one scale. */
.pot-shelf {
  --pot: 94px;
  --row: calc(var(--pot) + 20px);
  display: flex;
  flex-wrap: wrap;
  justify-content: center;
  padding: 0 0.5rem;
  border: solid var(--wood);
  border-width: 10px 10px 0;
  border-radius: 4px 4px 0 0;
  background:
    repeating-linear-gradient(#4a331a38 0, transparent 16px var(--pot), var(--wood) 0 var(--row)),
    #d9c7a6;
  box-shadow: var(--lift);
}

.place { height: var(--row) }
.place :global(svg) { height: var(--pot); overflow: visible }
.place :global(.lid) { transition: translate 0.2s }
.place:is(:hover, :focus-visible) :global(.lid) { translate: 0 -22px }

.edge { margin: 3px 0; padding: 0 0.25rem }

.note { margin-top: 0.6rem; font-size: 0.85rem; color: var(--pencil); text-align: center }

.lifted {
  display: grid;
  justify-items: center;
  gap: 0.5rem;
  margin: -1rem 0 1.25rem;
  font: 1.1rem var(--font-serif);
  text-align: center;
}

.lifted :global(svg) { width: auto; height: 150px }

@media (max-width: 46rem) {
  .pot-shelf { --pot: 62px; padding: 0 }
}
