.species {
  display: grid;
  grid-template-columns: repeat(4, minmax(0, 1fr));
  gap: 1.5rem 0.5rem;
  margin: 0;
  padding: 0;
  list-style: none;
}

li {
  display: flex;
  flex-direction: column;
  align-items: center;
  margin: 0;
  line-height: 1.25;
  text-align: center;
}

canvas {
  width: min(100%, 220px);
  aspect-ratio: 220 / 170;
}

h2 {
  margin: 0;
  font-size: 1.1rem;
  font-variant: small-caps;
  font-weight: 400;
  line-height: 1.15;
}

p {
  margin: 0;
  font-size: 0.95rem;
}

.habit {
  color: rgb(84 90 108);
  text-wrap: balance;
}

button {
  margin-top: 0.4rem;
  border: 1px solid var(--ink);
}

@media (max-width: 720px) {
  .species {
    grid-template-columns: repeat(2, minmax(0, 1fr));
  }
}
