.desk {
  display: grid;
  grid-template:
    "latest pictured parcel" auto
    "sent pictured parcel" 1fr
    / minmax(0, 1.04fr) minmax(0, 1.24fr) minmax(0, 1.04fr);
  gap: 1.25rem 1.5rem;
  align-items: start;
  max-width: 88rem;
  margin: 0 auto;
  padding: 0 1.5rem 2rem;
}

section { display: grid; gap: 0.5rem; scroll-margin-top: 5rem }
#latest { grid-area: latest }
.pictured { grid-area: pictured }
.parcel { grid-area: parcel }
.sent { grid-area: sent }

.sent header { display: flex; align-items: baseline; gap: 0.75rem }
.tally { font-size: 0.8rem; line-height: 1; font-weight: 600 }

.picture { background: var(--paper); box-shadow: var(--lift); border-radius: 3px; overflow: hidden }

.ticket {
  display: grid;
  gap: 1rem;
  padding: 1.25rem;
  background: var(--paper);
  box-shadow: var(--lift);
}

.ticket p { font: 1.15rem/1.4 var(--font-serif) }

.post { min-height: 2.6rem; font-size: 1rem }

/* If a wider font or a shorter window still pushes the button out, it stays at the window's foot. */
@media (width > 68rem) and (min-height: 48rem) {
  .parcel { display: flex; flex-direction: column }
  .parcel:has(:global(.answers)) .post { position: sticky; bottom: 0.25rem }
}

@media (max-width: 68rem) {
  .desk {
    grid-template: "latest latest" "pictured parcel" "sent sent" / minmax(0, 1.15fr) minmax(0, 1fr);
  }
}

@media (max-width: 46rem) {
  .desk {
    grid-template: "latest" "pictured" "parcel" "sent" / minmax(0, 1fr);
    padding-inline: 0.75rem;
  }
}
