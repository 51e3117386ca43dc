button { display: grid; justify-items: center; gap: 0; flex: none; padding: 0; border-radius: 0 }
button:hover { background: none }
button :global(svg) { width: auto; max-width: none }

span { border-radius: 2px; font-size: 11px; line-height: 14px; color: #fff6e4 }
.fits { background: var(--gilt); color: var(--on-gilt); font-weight: 600 }
