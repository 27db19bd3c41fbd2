/* Its height is fixed, so that a longer remark doesn't move the picture under the pointer. */
footer {
  display: grid;
  grid-template: "aloft time commentary buttons" 3.25rem / 7.5rem 2.5rem 1fr minmax(5rem, 12%);
  align-items: center;
  padding: 0 1rem;
  border-top: var(--rule);
  line-height: 1.1;
}

footer > p {
  margin: 0;
}

#aloft {
  font-variant: small-caps;
}

#commentary {
  grid-area: commentary;
  font-size: clamp(1.05rem, 1.7vw, 1.35rem);
  font-style: italic;
  text-align: center;
}

footer > div {
  display: flex;
  grid-area: buttons;
  justify-content: end;
}

@media (max-width: 600px) {
  footer {
    grid-template: "commentary commentary commentary" 3.25rem "aloft time buttons" 2.75rem / 1fr auto 1fr;
  }
}
