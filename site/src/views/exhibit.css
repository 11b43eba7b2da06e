.exhibit {
  display: grid;
  grid-template-columns: minmax(0, 8fr) minmax(0, 5fr);
  align-items: start;
  gap: 0.75rem;
  outline: none;
  scroll-margin-top: 0.5rem;

  /* There's room for a long log, so that the page doesn't jump as the pointer crosses a fan. */
  min-height: max(32rem, 60rem - 35vw);
}

.testimony {
  display: flex;
  flex-direction: column;
  gap: 0.4rem;
}

label {
  display: flex;
  align-items: center;
  gap: 0.75rem;
}

input {
  flex: 1;
}

.testimony :global(.logbook ol) {
  font-size: 0.93rem;
}

small {
  color: var(--muted-foreground);
}

/* At this width, the chart's smallest names are over 12 pixels high. */
.slide {
  overflow-x: auto;
}

.slide :global(.chart) {
  width: 1000px;
  max-width: none;
}

/* It stays in the window for as long as its part of the page does. */
.jump {
  position: sticky;
  inset-block: 0.5rem;
  z-index: 1;
  display: none;
  width: 100%;
  text-align: center;
  pointer-events: none;
}

.jump button {
  min-height: 2.75rem;
  border: 1px solid var(--lamp);
  background: var(--secondary);
  box-shadow: 0 0.25rem 1rem black;
  pointer-events: auto;
}

@media (width < 960px) {
  .jump {
    display: block;
  }

  .exhibit {
    display: flex;
    flex-direction: column;
    align-items: stretch;
    min-height: 0;
  }
}
