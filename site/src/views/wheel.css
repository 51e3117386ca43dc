.wheel {
  position: relative;
  padding: 0.3rem 0.7rem 0.6rem;
  background: var(--paper);
  box-shadow: var(--lift);
  border-radius: 3px;
}

.wheel > svg {
  display: block;
  width: 100%;
  max-height: 12rem;
  mask: linear-gradient(#000 84%, transparent);
}

.known { font-size: 0.76rem; color: var(--pencil); text-align: center }

.finish, .finish > div { display: flex; flex-wrap: wrap; align-items: center; gap: 0.3rem }
.finish { justify-content: space-between; margin-top: 0.2rem }

.finish button { width: 1.55rem; height: 1.55rem; min-height: 0; padding: 0; border-radius: 50% }
.swatch { border: 1px solid #3a2a1c66 }
.knob-choice { color: var(--pencil) }
.knob-choice svg { display: block; width: 100%; height: 100% }

.finish [aria-pressed="true"] {
  box-shadow: 0 0 0 2px var(--paper), 0 0 0 3.5px var(--ink);
  color: var(--ink);
}

/* The width comes first, and the drawing shrinks to stand beside the glazes and knobs. */
@media (width > 68rem) and (max-height: 62rem) {
  .crowded {
    display: grid;
    grid-template: "size size" "drawing finish" 1fr "known finish" / minmax(0, 1fr) auto;
    padding-block: 0.2rem 0.4rem;
  }

  .crowded .size { grid-area: size }
  .crowded > svg { grid-area: drawing; align-self: center; max-height: 5rem }
  .crowded .known { grid-area: known; line-height: 1.2 }
  .crowded .finish { grid-area: finish; display: grid }
  .crowded .finish > div { display: grid; grid-template-columns: repeat(4, auto) }
  .crowded .finish button { max-height: 1.8rem; max-width: 1.8rem }
}

@media (pointer: coarse) {
  .finish button { width: 2.2rem; height: 2.2rem }
}
