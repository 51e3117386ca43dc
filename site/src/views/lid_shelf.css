.lid-shelf {
  display: flex;
  flex-wrap: wrap;
  align-content: start;
  min-height: 48px;
  padding: 0 0.3rem;
  background: repeating-linear-gradient(transparent 0 26px, var(--wood) 0 44px, #4a331a30 0 46px, transparent 0 48px);
}

.place { align-content: start; height: 48px; min-width: 24px; min-height: 0 }
.place :global(svg) { height: 26px; transition: translate 0.15s }
.place:hover :global(svg) { translate: 0 -3px }

/* A year that's wider than its lid widens its place, so the margin keeps it from its neighbours. */
.edge { margin: 2px; padding: 0 0.2rem; white-space: nowrap }

/* The spacing keeps two minus signs from reading as one dash. */
b { margin-left: 1px; font-size: 14px; font-weight: 700; line-height: 0; letter-spacing: 1px; vertical-align: -1px }

p { font-size: 0.74rem; line-height: 24px; color: var(--pencil) }
