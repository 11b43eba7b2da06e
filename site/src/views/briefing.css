/* In a short window the chart shrinks, so that the button stays in sight. */
.briefing > :global(.chart) {
  max-width: clamp(1000px, 230dvh - 560px, 1800px);
  margin: 0 auto;
  mask-image:
    linear-gradient(black 88%, transparent),
    linear-gradient(to right, transparent, black 1%, black 99%, transparent);
  mask-composite: intersect;
}

/* It also makes room for the first row of waiting voyages. */
.has-list > :global(.chart) {
  max-width: clamp(780px, 230dvh - 820px, 1800px);
}

.letter {
  position: relative;
  display: flex;
  flex-wrap: wrap;
  align-items: end;
  justify-content: space-between;
  gap: 1.5rem 3rem;
  max-width: 66rem;
  margin: -1.5rem auto 0;
  padding: 0 1.25rem 2rem;
}

hgroup {
  flex: 9 1 28rem;
  display: grid;
  gap: 0.6rem;
}

h1 {
  font-size: clamp(2.2rem, 5vw, 3.6rem);
  line-height: 1.05;
}

hgroup p:not(.eyebrow) {
  color: var(--foreground);
  font-size: 1.1rem;
}

form {
  flex: 1 1 16rem;
  display: grid;
  gap: 0.5rem;
}

button {
  width: 100%;
}

small {
  margin: 0;
  color: var(--muted-foreground);
}

.alert,
section {
  flex-basis: 100%;
}

h2 {
  font-weight: normal;
}

ul {
  display: grid;
  grid-template-columns: repeat(auto-fill, minmax(12rem, 1fr));
  gap: 0.5rem;
  margin: 0.5rem 0 0;
  padding: 0;
  list-style: none;
}

li {
  margin: 0;
}
