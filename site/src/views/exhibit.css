.exhibit {
  display: grid;
  grid-template-columns: minmax(0, 8fr) minmax(0, 5fr);
  align-items: start;
  gap: 0.75rem;
}

.testimony {
  align-self: stretch;
  display: flex;
  flex-direction: column;
  gap: 0.4rem;
}

label {
  display: flex;
  align-items: center;
  gap: 0.75rem;
}

input {
  flex: 1;
}

.testimony :global(.logbook ol) {
  font-size: 0.93rem;
}

small {
  color: var(--muted-foreground);
}

@media (width < 960px) {
  .exhibit {
    grid-template-columns: minmax(0, 1fr);
  }
}
