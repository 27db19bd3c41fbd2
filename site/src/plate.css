.folio {
  position: relative;
  display: flex;
  align-items: center;
  justify-content: center;
  gap: 1.25rem;
  padding: 1rem;
  background: rgb(206 214 216);
}

/* This is as large as the landscape sheet can be without scrolling, with its buttons beside it. */
.print {
  flex: 0 1 calc((100dvh - 2rem) * 1600 / 1060 + 2.5rem);
  min-width: 0;
}

.print :global(.zoomable) {
  display: grid;
  grid-template-columns: minmax(0, 1fr) auto;
  gap: 0.5rem;
}

.print :global(.zoomable-frame) {
  box-shadow: 0 4px 18px rgb(38 34 44 / 0.35);
}

/* The buttons for zooming are kept off the plate. */
.print :global(.zoomable-buttons) {
  position: static;
  display: flex;
  flex-direction: column;
  place-self: end;
}

/* The choices stay in the middle while there's room, so that a notice doesn't move them. */
.margin {
  display: grid;
  flex: none;
  grid-template-rows: 1fr auto 1fr;
  align-self: stretch;
}

nav {
  display: grid;
  gap: 0.5rem;
}

/* It's as wide whichever it says. */
.pin {
  min-width: 4.75rem;
}

.notices {
  align-self: end;
}

/* It takes the width of the choices, and adds none of its own. */
.notices :global(p) {
  width: 0;
  min-width: 100%;
  margin: 0 0 0.5rem;
  font-style: italic;
  line-height: 1.2;
  text-align: center;
}

/* In a low window, the pin shares its row with the next button. */
@media (max-height: 420px) {
  nav > :global(*) {
    grid-column: span 2;
  }

  nav > .pin,
  nav > .pin + :global(*) {
    grid-column: auto;
  }
}

/* The choices go below the plate, which scrolls past its zoom buttons if it's too tall. */
@media (orientation: portrait) {
  .folio {
    display: grid;
    grid-template: minmax(0, 1fr) auto / minmax(0, 1fr);
    align-items: stretch;
    gap: 0;
    padding: 0;
  }

  .print {
    container-type: size;
    overflow-y: auto;
  }

  .print :global(.zoomable) {
    justify-content: center;
    gap: 0.25rem;
    padding: 0 0.25rem;
  }

  .print :global(.zoomable-buttons) {
    position: sticky;
    inset: auto auto 0;
  }

  .margin {
    display: block;
    padding: 0.5rem 0;
  }

  .notices :global(p) {
    padding: 0 0.5rem;
  }

  nav {
    display: flex;
    flex-wrap: wrap;
    justify-content: center;
  }

  /* The portrait sheet shrinks to make room for a notice, so that none of it is cut off. */
  .folio:has(.notices :global(p)) .print :global(.zoomable) {
    grid-template-columns: minmax(0, calc(100cqh * 860 / 1860)) auto;
  }
}

/* A window this slender has nearly enough room for the whole sheet, so there it always fits. */
@media (max-aspect-ratio: 1/2) {
  .print :global(.zoomable) {
    grid-template-columns: minmax(0, calc(100cqh * 860 / 1860)) auto;
  }
}
