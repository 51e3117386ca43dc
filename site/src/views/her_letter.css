.air-letter {
  padding: 1rem 1.25rem 1.1rem;
  border: 7px solid transparent;
  background:
    linear-gradient(var(--airmail), var(--airmail)) padding-box,
    repeating-linear-gradient(135deg, #b8442f 0 13px, #f6f3ea 0 22px, #2d4f8a 0 35px, #f6f3ea 0 44px) border-box;
  box-shadow: var(--lift);
  color: var(--her-ink);
  font: italic 1.1rem/1.36 var(--font-serif);
  animation: arrive 0.6s ease-out;
}

/* The colour drains from her paper as she cools. */
.mood-guarded { --airmail: #e6eaec; --her-ink: #2f3b52 }
.mood-closed { --airmail: #e6e6e3; --her-ink: #3d4046; font-style: normal }

header, footer { display: flex; justify-content: space-between; align-items: end; gap: 0.75rem }
footer { margin-top: 1rem; align-items: baseline }

.greeting { font-size: 1.35rem }
.signature { font-size: 1.2rem; text-align: right }

.postmark {
  display: grid;
  flex: none;
  place-content: center;
  width: 4.2rem;
  height: 4.2rem;
  border: 3px double;
  border-radius: 50%;
  color: #56617a;
  font: 600 0.5rem/1.3 var(--font-sans);
  text-align: center;
  text-transform: uppercase;
  rotate: 11deg;
}

.postmark b { font-size: 1.1rem }

.passage, .answering, .postscript { margin-top: 0.75rem }
.answering + .passage { margin-top: 0.1rem }

.answering, .silence, .chord, .mood { font: 0.76rem/1.35 var(--font-sans); color: #59606b }
.silence { margin-top: 0.2rem; font-style: italic }
.chord { color: #8a4a12; font-style: italic }
.mood { flex: none }

.ink-news span { background: linear-gradient(transparent 12%, #f8e7a8 0 94%, transparent 0) }
.ink-cold, .silence { padding-left: 0.6rem; border-left: 2px solid #8b93a1 }

@keyframes arrive {
  from { opacity: 0; translate: -1.5rem 1rem; rotate: -3deg }
}
