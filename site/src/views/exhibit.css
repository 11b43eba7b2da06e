.exhibit {
  display: grid;
  grid-template-columns: minmax(0, 8fr) minmax(0, 5fr);
  align-items: start;
  gap: 0.75rem;

  /* There's room for a long log, so that the page doesn't jump as the pointer crosses a fan. */
  min-height: max(32rem, 60rem - 35vw);
}

.testimony {
  display: flex;
  flex-direction: column;
  gap: 0.4rem;
}

label {
  display: flex;
  align-items: center;
  gap: 0.75rem;
}

input {
  flex: 1;
}

.testimony :global(.logbook ol) {
  font-size: 0.93rem;
}

small {
  color: var(--muted-foreground);
}

@media (width < 960px) {
  .exhibit {
    grid-template-columns: minmax(0, 1fr);
    min-height: 0;
  }
}
