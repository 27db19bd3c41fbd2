.folio {
  position: relative;
  display: flex;
  align-items: center;
  justify-content: center;
  gap: 1.25rem;
  padding: 1rem;
  background: rgb(206 214 216);
}

/* This is as large as the landscape sheet can be without scrolling. */
.print {
  flex: 0 1 calc((100dvh - 2rem) * 1600 / 1060);
  min-width: 0;
  box-shadow: 0 4px 18px rgb(38 34 44 / 0.35);
}

/* The buttons for zooming would spoil the border, so they wait until they're wanted. */
.print:not(:hover, :focus-within) :global(button) {
  opacity: 0;
}

canvas {
  display: block;
  width: 100%;
}

nav {
  display: grid;
  flex: none;
  gap: 0.5rem;
}

@media (orientation: portrait) {
  .folio {
    display: block;
    padding: 0;
    overflow-y: auto;
  }

  nav {
    position: sticky;
    bottom: 0;
    display: flex;
    flex-wrap: wrap;
    justify-content: center;
    padding: 0.6rem 0;
    background: inherit;
  }
}
