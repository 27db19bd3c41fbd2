.blank {
  margin: 3rem 0;
  font-size: 1.25rem;
  font-style: italic;
  text-align: center;
}

.plates {
  display: grid;
  grid-template-columns: repeat(auto-fill, minmax(min(20rem, 100%), 1fr));
  gap: 0.5rem;
  margin: 0;
  padding: 0;
  list-style: none;
}

li {
  display: grid;
  margin: 0;
}

.entry {
  display: grid;
  grid-template-columns: auto 1fr;
  align-items: center;
  gap: 0.9rem;
  padding: 0.5rem;
  line-height: 1.2;
  text-align: left;
  white-space: normal;
}

.entry:hover {
  background: rgb(226 234 237);
}

/* Its size is fixed, so that the list doesn't move as the pictures fill in. */
canvas {
  box-sizing: content-box;
  width: 128px;
  height: 136px;
  border: var(--rule);
}

.caption {
  display: grid;
  gap: 0.25rem;
}

.heading,
.marks {
  font-size: 0.8rem;
  letter-spacing: 0.2em;
  text-transform: uppercase;
}

strong {
  font-size: 1.1rem;
  font-variant: small-caps;
  font-weight: 400;
}

em {
  font-size: 0.95rem;
}

.marks {
  display: flex;
  flex-wrap: wrap;
  gap: 0.3rem;
  font-size: 0.7rem;
}

.marks > span {
  padding: 0.1rem 0.2rem 0.1rem 0.35rem;
  border: 1px solid;
}

.record {
  color: var(--scarlet);
}

.pinned {
  color: var(--navy);
}
