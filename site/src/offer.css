.offer {
  display: flex;
  flex-wrap: wrap;
  align-items: center;
  justify-content: center;
  gap: 0.25rem 0.75rem;
  margin: 0 1rem;
  padding: 0.5rem 0;
  border-bottom: 1px solid var(--ink);
}

p {
  margin: 0;
  line-height: 1.2;
  text-align: center;
}

button {
  border: 1px solid var(--ink);
}

.aside {
  font-style: italic;
}

/* Where there's room, it has a line to itself, so that it doesn't move the button. */
@media (min-height: 501px) {
  .aside {
    flex-basis: 100%;
  }
}

@media (max-width: 600px), (max-height: 500px) {
  .offer {
    margin: 0 0.5rem;
  }
}
