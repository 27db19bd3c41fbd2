.folio {
  position: relative;
  display: flex;
  align-items: center;
  justify-content: center;
  gap: 1.25rem;
  padding: 1rem;
  background: rgb(206 214 216);
}

/* This is as large as the landscape sheet can be without scrolling, with its buttons beside it. */
.print {
  flex: 0 1 calc((100dvh - 2rem) * 1600 / 1060 + 2.5rem);
  min-width: 0;
}

.print :global(.zoomable) {
  display: grid;
  grid-template-columns: minmax(0, 1fr) auto;
  gap: 0.5rem;
}

.print :global(.zoomable-frame) {
  box-shadow: 0 4px 18px rgb(38 34 44 / 0.35);
}

/* The buttons for zooming are kept off the plate. */
.print :global(.zoomable-buttons) {
  position: static;
  display: flex;
  flex-direction: column;
  place-self: end;
}

canvas {
  display: block;
  width: 100%;
}

nav {
  display: grid;
  flex: none;
  gap: 0.5rem;
}

@media (orientation: portrait) {
  .folio {
    display: block;
    padding: 0;
    overflow-y: auto;
  }

  .print :global(.zoomable) {
    grid-template-columns: minmax(0, 1fr);
  }

  .print :global(.zoomable-buttons) {
    flex-direction: row;
    justify-self: center;
  }

  nav {
    position: sticky;
    bottom: 0;
    display: flex;
    flex-wrap: wrap;
    justify-content: center;
    padding: 0.6rem 0;
    background: inherit;
  }
}
