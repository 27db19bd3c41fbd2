.title {
  display: flex;
  flex-direction: column;
  justify-content: safe center;
  gap: clamp(0.6rem, 2.2vh, 1.5rem);
  padding: 1.25rem 2.25rem;
  overflow-y: auto;
  border-right: var(--rule);
  text-align: center;
}

h1 {
  font-size: clamp(2.2rem, 6.4vh, 3rem);
  font-weight: 400;
  line-height: 1.05;
}

h1 small,
h2 {
  display: block;
  margin-bottom: 0.4em;
  color: inherit;
  font-size: 1.05rem;
  font-weight: 400;
  letter-spacing: 0.22em;
  text-transform: uppercase;
}

h2 {
  font-size: 0.8rem;
}

.subtitle {
  padding-bottom: 0.9em;
  border-bottom: var(--rule);
  font-style: italic;
  text-wrap: balance;
}

ol {
  display: grid;
  gap: 0.4em;
  margin: 0;
  padding-left: 2em;
  line-height: 1.35;
  list-style: upper-roman;
  text-align: left;
}

.title > *,
li {
  margin: 0;
}

em {
  color: var(--scarlet);
}

nav {
  display: grid;
  gap: 0.5rem;
}

.ticket {
  display: grid;
  justify-content: center;
  gap: 0;
  padding: 0.55rem;
  border: 1px solid var(--ink);
  line-height: 1.3;
  text-align: center;
}

.ticket strong {
  font-size: 1.15rem;
  font-variant: small-caps;
  font-weight: 400;
}

.ticket small {
  color: inherit;
  font-style: italic;
}

.ticket.first {
  background: var(--ink);
  color: var(--paper);
}

.ticket:hover {
  background: var(--navy);
  color: var(--paper);
}

.hint {
  font-size: 0.9rem;
  font-style: italic;
  text-wrap: balance;
}

@media (orientation: portrait) {
  .title {
    padding: 1.25rem;
    border-right: 0;
    border-top: var(--rule);
    order: 1;
  }

  h1 {
    font-size: 2.3rem;
  }
}
