.trial {
  flex: 1 1 18rem;
  display: grid;
  align-content: start;
  gap: 0.4rem;
  max-width: 32rem;
  padding: 0.6rem 0.7rem;
  border: 1px solid var(--border);
  border-radius: var(--radius);
  outline: none;
  scroll-margin-top: 0.5rem;
  background: linear-gradient(#0a1b2d, var(--card));
}

.given {
  border-color: var(--lamp);
}

header {
  display: flex;
  align-items: center;
  gap: 0.4rem;
}

h2 {
  margin-right: auto;
  font-size: 1.1rem;
}

.tag {
  padding: 0 0.45rem;
  border: 1px solid;
  border-radius: 1rem;
  font-size: 0.8rem;
  white-space: nowrap;
}

.yours {
  color: var(--lamp);
}

.best {
  color: var(--all_through);
}

.fan {
  width: 100%;
  height: auto;
  cursor: crosshair;
}

dl {
  display: grid;
  grid-template-columns: repeat(4, 1fr);
  margin: 0;
  text-align: center;
}

dl div {
  display: flex;
  flex-direction: column-reverse;
  justify-content: start;
}

dt {
  color: var(--muted-foreground);
  font-size: 0.85rem;
  font-weight: normal;
}

dd {
  margin: 0;
  color: var(--tone);
  font-size: 1.6rem;
  font-weight: bold;
  line-height: 1.1;
}

.nil dd {
  opacity: 0.45;
}

.average {
  padding-top: 0.35rem;
  border-top: 1px solid var(--border);
  text-align: center;
}

button.ending {
  justify-content: center;
  padding: 0.2rem 0.4rem;
  border-radius: var(--radius);
  color: var(--tone);
  font-size: 0.9rem;
  text-align: center;
}

button.ending[aria-pressed="true"] {
  background: #1d3a55;
}
