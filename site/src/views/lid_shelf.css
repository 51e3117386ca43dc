.lid-shelf {
  display: flex;
  flex-wrap: wrap;
  align-content: start;
  min-height: 48px;
  padding: 0 0.3rem;
  background: repeating-linear-gradient(transparent 0 26px, var(--wood) 0 44px, #4a331a30 0 46px, transparent 0 48px);
}

button {
  display: grid;
  justify-items: center;
  align-content: start;
  gap: 0;
  flex: none;
  height: 48px;
  min-width: 24px;
  min-height: 0;
  padding: 0;
  border-radius: 0;
}

button:hover { background: none }
button :global(svg) { width: auto; height: 26px; max-width: none; transition: translate 0.15s }
button:hover :global(svg) { translate: 0 -3px }

/* A year that's wider than its lid widens the button, so the margin keeps it from its neighbours. */
span {
  margin: 2px;
  padding: 0 0.2rem;
  border-radius: 2px;
  font-size: 11px;
  line-height: 14px;
  white-space: nowrap;
  color: #fff6e4;
}

/* The spacing keeps two minus signs from reading as one dash. */
b { margin-left: 1px; font-size: 14px; font-weight: 700; line-height: 0; letter-spacing: 1px; vertical-align: -1px }

.fits { background: var(--gilt); color: var(--on-gilt); font-weight: 600 }

p { font-size: 0.74rem; line-height: 24px; color: var(--pencil) }
