/* Every pot is drawn `--pot` high and as wide as that makes it, so they're all to one scale. */
.pot-shelf {
  --pot: 94px;
  --row: calc(var(--pot) + 20px);
  display: flex;
  flex-wrap: wrap;
  justify-content: center;
  padding: 0 0.5rem;
  border: solid var(--wood);
  border-width: 10px 10px 0;
  border-radius: 4px 4px 0 0;
  background:
    repeating-linear-gradient(#4a331a38 0, transparent 16px var(--pot), var(--wood) 0 var(--row)),
    #d9c7a6;
  box-shadow: var(--lift);
}

button {
  display: grid;
  justify-items: center;
  gap: 0;
  flex: none;
  height: var(--row);
  padding: 0;
  border-radius: 0;
}

button:hover { background: none }
button :global(svg) { width: auto; max-width: none; height: var(--pot); overflow: visible }
button :global(.lid) { transition: translate 0.2s }
button:is(:hover, :focus-visible) :global(.lid) { translate: 0 -22px }

span {
  padding: 0 0.25rem;
  border-radius: 2px;
  font-size: 11px;
  line-height: 14px;
  margin: 3px 0;
  color: #fff6e4;
}

.fits { background: var(--gilt); color: var(--on-gilt); font-weight: 600 }

.note { margin-top: 0.6rem; font-size: 0.85rem; color: var(--pencil); text-align: center }

.lifted {
  display: grid;
  justify-items: center;
  gap: 0.5rem;
  margin: -1rem 0 1.25rem;
  font: 1.1rem var(--font-serif);
  text-align: center;
}

.lifted :global(svg) { width: auto; height: 150px }

@media (max-width: 46rem) {
  .pot-shelf { --pot: 62px; padding: 0 }
}
