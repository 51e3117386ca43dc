.draft {
  padding: 0.8rem 1rem;
  background: var(--paper);
  box-shadow: var(--lift);
  border-radius: 3px;
}

header {
  display: flex;
  justify-content: space-between;
  align-items: baseline;
  font: italic 1.2rem var(--font-serif);
}

.dateline { font-size: 0.95rem; color: var(--pencil) }

ol { margin: 0.2rem 0 0.7rem; padding: 0; list-style: none }

li {
  display: flex;
  justify-content: space-between;
  align-items: center;
  min-height: 2.5rem;
  margin: 0;
  padding: 0.15rem 0;
  border-bottom: 1px solid #cdd8e0;
}

.written span { font: italic 1.03rem/1.15 var(--font-serif); animation: write 0.5s ease-out }
.written button { flex: none }
.blank { font-size: 0.8rem; color: var(--pencil) }

.news, .answers { display: grid; gap: 0.3rem }
h3 { font: 0.76rem var(--font-sans); color: var(--pencil) }

/* This is on her own blue paper. */
.answers { margin: 0 -0.5rem 0.6rem; padding: 0.5rem; background: var(--airmail); border-radius: var(--radius) }
.answers .offer { background: var(--paper) }
.asked { font: italic 1rem/1.2 var(--font-serif); color: var(--her-ink) }
.nothing { font-size: 0.8rem; color: var(--pencil) }

.offer {
  display: grid;
  grid-template-columns: auto 1fr;
  align-items: center;
  gap: 0.6rem;
  padding: 0.3rem 0.6rem;
  border: 1px solid #c9b999;
  border-radius: var(--radius);
  text-align: left;
  white-space: normal;
}

.offer:enabled:hover { background: #f1e7d0 }
.offer:disabled { opacity: 0.5 }

.offer[aria-pressed="true"]:enabled {
  background: var(--ink);
  border-color: var(--ink);
  color: var(--paper);
}

.offer small { display: block; color: inherit; opacity: 0.78; font-size: 0.68rem; line-height: 1.3 }
.tiding { display: block; font: 0.95rem/1.15 var(--font-serif) }

/* With her postscript on it, the draft closes up so that the rest of the parcel stays in view. */
@media (width > 68rem) and (max-height: 62rem) {
  .draft:has(.answers) { padding-block: 0.5rem }
  .draft:has(.answers) ol { margin-block: 0 0.35rem }
  .draft:has(.answers) .offer { gap: 0.45rem; padding: 0.15rem 0.45rem }
  .answers { margin-bottom: 0.35rem; padding-block: 0.35rem }
}

@keyframes write {
  from { clip-path: inset(0 100% 0 0) }
  to { clip-path: inset(0) }
}
