.notes { margin: 0; padding: 0; list-style: none }

.note, .measure {
  display: flex;
  align-items: center;
  gap: 0.35rem;
  margin: 0;
  padding: 0.22rem 0.7rem 0.22rem 0.85rem;
  border-top: 1px solid #efe7d6;
  transition: background-color 0.8s;
}

/* Her clay, her household and her opinions are set apart. */
.note-house, .note-pots { border-top-color: #c9b999 }

.fresh { background: #fbefc4 }

.what { flex: 1; min-width: 0; container-type: inline-size }

small { display: block; font-size: 0.68rem; line-height: 1.25; color: var(--pencil) }
.topic { font-weight: 600; letter-spacing: 0.08em; text-transform: uppercase }
.since { display: inline-block; white-space: pre }
.note .topic { margin-right: 0.5em }

/* There's a dot between the two only where the longest pair has room to share a line. */
@container (min-width: 15rem) {
  .what small { white-space: nowrap }
  .note .topic { margin-right: 0 }
  .since::before { content: " · " }
}

.summary, .measure span { font: 1.03rem/1.2 var(--font-serif) }
.summary s { color: var(--pencil); text-decoration-color: var(--terracotta) }
.sore { margin-left: 0.4rem; color: #566a8a; font-size: 0.85rem }

.year { margin-right: 0.25rem; color: var(--terracotta); font: 600 0.95rem var(--font-serif) }

button { background: transparent; border: 1px solid #c9b999; box-shadow: none }
.repeat { border-style: dashed; color: var(--pencil) }
button:enabled:hover { background: #f1e7d0 }

button[aria-pressed="true"]:enabled {
  background: var(--ink);
  border-color: var(--ink);
  color: var(--paper);
}
