@import "stet/look";

/* Nothing here may be yellow, which is kept for the things that lure tourists. */
@palette { color: #284884; gray: neutral; buttons: ink }

:root {
  /* These match the inks in src/art/ink.stet. */
  --paper: rgb(247 243 238);
  --ink: rgb(38 34 44);
  --navy: rgb(40 72 132);
  --scarlet: rgb(196 52 48);

  --background: var(--paper);
  --foreground: var(--ink);
  --rule: 4px double var(--ink);
  --radius: 0px;
  --font-size: 1.0625rem;
  --font-sans: "Iowan Old Style", "Palatino Linotype", Palatino, Georgia, "Liberation Serif", serif;
  --font-heading: var(--font-sans);
}

main {
  display: grid;
  grid-template: minmax(0, 1fr) / minmax(0, 1fr);
  height: 100dvh;
  outline: none;
}

main.has-title {
  grid-template-columns: min(27rem, 50%) 1fr;
}

dialog {
  border: var(--rule);
  background: var(--paper);
}

@media (orientation: portrait) {
  main.has-title {
    grid-template: minmax(40dvh, 1fr) auto / minmax(0, 1fr);
    height: auto;
    min-height: 100dvh;
  }
}
