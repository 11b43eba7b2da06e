/* The numbers' columns have fixed widths, so that they line up from one table to the next. */
.doubt :global(table) {
  width: 100%;
  table-layout: fixed;
  font-size: 0.95rem;
}

.doubt :global(tr) {
  --row-background: var(--card);
}

.doubt :global(tr:has([aria-pressed="true"])) {
  --row-background: var(--accent);
  outline: 1px solid var(--lamp);
  outline-offset: -1px;
}

.doubt button {
  color: var(--lamp);
  text-align: start;
  text-decoration: underline;
  white-space: normal;
}

.doubt button:disabled {
  color: var(--muted-foreground);
  text-decoration: none;
}

.doubt :global(:is(th, td)) {
  width: clamp(3.2rem, 6vw, 5rem);
  padding-inline: 0 0.25rem;
}

.doubt :global(:is(th, td):first-child) {
  width: auto;
  padding-left: 0.25rem;
  white-space: normal;
}

.doubt :global(:is(th, td):last-child) {
  width: clamp(3.8rem, 6vw, 5rem);
}

.doubt :global(th) {
  font-size: 0.8rem;
}

.doubt :global(th:first-child) {
  color: var(--foreground);
  font-size: inherit;
  font-weight: bold;
}

.real {
  padding: 0 0.45rem;
  border: 1px dashed;
  border-radius: 1rem;
  color: var(--ice);
  font-size: 0.8rem;
}

/* It keeps its height while it's empty, so that picking a level doesn't move the rows below. */
.to-fans {
  display: flex;
  align-items: center;
  justify-content: end;
  height: 2rem;
}
