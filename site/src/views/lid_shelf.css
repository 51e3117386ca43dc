.lid-shelf {
  display: flex;
  flex-wrap: wrap;
  align-content: start;
  min-height: 44px;
  padding: 0 0.3rem;
  background: repeating-linear-gradient(transparent 0 26px, var(--wood) 0 40px, #4a331a30 0 42px, transparent 0 44px);
}

button {
  display: grid;
  justify-items: center;
  align-content: start;
  gap: 0;
  flex: none;
  height: 44px;
  min-width: 24px;
  min-height: 0;
  padding: 0;
  border-radius: 0;
}

button:hover { background: none }
button :global(svg) { width: auto; height: 26px; max-width: none; transition: translate 0.15s }
button:hover :global(svg) { translate: 0 -3px }
span { font-size: 10px; line-height: 14px; color: #fff6e4 }

p { font-size: 0.74rem; line-height: 24px; color: var(--pencil) }
