.scroller {
  overflow-x: auto;
  padding: 0.75rem 1rem 1rem;
  background: var(--paper);
  box-shadow: var(--lift);
}

.chart {
  display: grid;
  grid-template-columns: 5.5rem 1fr;
  align-items: center;
  gap: 4px 0.5rem;
  min-width: 62rem;
}

.decades {
  position: relative;
  grid-column: 2;
  height: 1.3rem;
  font-size: 0.75rem;
  color: var(--pencil);
}

.decades span { position: absolute; padding-left: 3px; border-left: 1px solid }

.strand { display: flex; min-width: 0 }

.spell {
  position: relative;
  display: flex;
  align-items: center;
  height: 2.3rem;
  overflow: hidden;
  border-right: 3px solid var(--paper);
}

.spell:focus-visible { z-index: 1 }
.tapped { z-index: 1; outline: 2px solid var(--ink) }
.spell, .key i { background: #f0c97c }
.spell i { position: absolute; inset: 0 auto 0 0 }

.spell span {
  position: relative;
  display: -webkit-box;
  -webkit-box-orient: vertical;
  -webkit-line-clamp: 2;
  padding: 0 0.3rem;
  overflow: hidden;
  font-size: 0.72rem;
  line-height: 1.1;
  text-overflow: ellipsis;
}

i.unheard { background: repeating-linear-gradient(135deg, #dfe3e6 0 4px, #cfd5da 0 6px) }

.key, .key span {
  display: flex;
  align-items: center;
  gap: 0.4rem;
  font-size: 0.85rem;
  color: var(--pencil);
}

.key { justify-content: center; gap: 1.25rem }
.key i { width: 1.6rem; height: 0.9rem; outline: 1px solid #4a331a40 }

/* A spell can be tapped even while another's words lie over it. */
:global(#tapped-words) { pointer-events: none }
