.desk {
  display: grid;
  grid-template: minmax(0, 1fr) / minmax(0, 72rem);
  justify-content: center;
  padding: 1rem;
  background: rgb(206 214 216);
}

/* It has a plate's margin and double frame. Only its pages scroll, so nothing floats over them. */
.book {
  position: relative;
  display: grid;
  grid-template: auto auto minmax(0, 1fr) / minmax(0, 1fr);
  margin: 0;
  padding: 1.25rem;
  background: var(--paper);
  box-shadow: 0 4px 18px rgb(38 34 44 / 0.35);
}

.book::before {
  content: "";
  position: absolute;
  inset: 0.75rem;
  border: var(--rule);
  pointer-events: none;
}

header {
  display: grid;
  grid-template: "heading heading" "parts exit" / 1fr auto;
  align-items: center;
  gap: 0.25rem 0.5rem;
  margin: 0 1rem;
  padding: 0.75rem 0 0.5rem;
  border-bottom: 1px solid var(--ink);
}

header > button {
  grid-area: exit;
  border: 1px solid var(--ink);
}

header :global([role="tablist"]) {
  gap: 0;
  box-shadow: none;
}

header :global([role="tab"]) {
  padding-inline: 0.75rem;
  font-size: 1.15rem;
  font-variant: small-caps;
  font-weight: 400;
}

header > :global(p) {
  grid-column: 1 / -1;
  margin: 0;
  font-style: italic;
  line-height: 1.2;
  text-align: center;
}

h1 {
  grid-area: heading;
  margin: 0;
  font-size: 2.2rem;
  font-variant: small-caps;
  font-weight: 400;
  line-height: 1.1;
  text-align: center;
}

h1 small {
  display: block;
  color: inherit;
  font-size: clamp(0.65rem, 2.6vw, 0.85rem);
  letter-spacing: 0.2em;
  text-transform: uppercase;
}

/* The row above is the offer's, when there is one. */
.pages {
  grid-row: 3;
  padding: 1rem;
  overflow-y: auto;
  scroll-padding: 1rem;
}

.pair {
  display: grid;
  grid-template-columns: 1fr 1fr;
  gap: 0.5rem;
}

@media (max-width: 600px), (max-height: 500px) {
  .desk {
    padding: 0;
  }

  .book {
    padding: 0.75rem;
  }

  .book::before {
    inset: 0.35rem;
  }

  header {
    margin: 0 0.5rem;
    padding-top: 0.4rem;
  }

  h1 {
    font-size: 1.6rem;
  }

  .pages {
    padding: 0.5rem;
  }
}
