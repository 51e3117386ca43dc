.desk {
  display: grid;
  grid-template-columns: minmax(0, 1fr) minmax(0, 1.28fr) minmax(0, 1.02fr);
  gap: 1.25rem 1.5rem;
  align-items: start;
  max-width: 88rem;
  margin: 0 auto;
  padding: 0 1.5rem 2rem;
}

section { display: grid; gap: 0.5rem; scroll-margin-top: 5rem }

.picture { background: var(--paper); box-shadow: var(--lift); border-radius: 3px; overflow: hidden }

.post { min-height: 2.6rem; font-size: 1rem }

@media (max-width: 68rem) {
  .desk { grid-template-columns: minmax(0, 1.15fr) minmax(0, 1fr) }
  #latest { grid-column: 1 / -1 }
}

@media (max-width: 46rem) {
  .desk { grid-template-columns: minmax(0, 1fr); padding-inline: 0.75rem }
}
