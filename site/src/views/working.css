.working {
  display: grid;
  grid-template-columns: repeat(2, minmax(0, 1fr));
  align-items: start;
  gap: 1rem 2.5rem;
  padding: 0.9rem clamp(0.6rem, 2vw, 1.25rem);
  border: 1px solid var(--border);
  border-radius: var(--radius);
  outline: none;
  scroll-margin-top: 0.5rem;
  background: var(--card);
}

header {
  grid-column: 1 / -1;
  display: flex;
  flex-wrap: wrap;
  align-items: center;
  gap: 0.4rem 2rem;
  padding-bottom: 0.6rem;
  border-bottom: 1px solid var(--border);
}

h2 {
  margin-right: auto;
  font-size: 1.35rem;
}

h3 {
  margin: 0;
  color: var(--lamp);
  font-size: 1.1rem;
}

.working section {
  display: grid;
  grid-template-columns: minmax(0, 1fr);
  gap: 0.5rem;
  outline: none;
  scroll-margin-top: 0.5rem;
}

.rivals {
  display: flex;
  flex-wrap: wrap;
  align-items: center;
  gap: 0 1rem;
}

label {
  display: flex;
  align-items: center;
  gap: 0.4rem;
  min-height: 2.25rem;
}

/* Its width is fixed, so that a new figure doesn't move the choices beside it. */
.lead b {
  display: inline-block;
  min-width: 6.5ch;
  font-size: 1.35rem;
}

@media (width < 960px) {
  .working {
    grid-template-columns: minmax(0, 1fr);
  }

  header,
  .rivals {
    flex-direction: column;
    align-items: start;
  }
}
