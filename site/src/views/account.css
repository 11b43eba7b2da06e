.account {
  grid-column: 1 / -1;
  display: grid;
  grid-template-columns: minmax(0, 1fr);
  gap: 0.75rem;
  padding: 0.9rem clamp(0.6rem, 2vw, 1.25rem);
  border: 1px solid var(--border);
  border-radius: var(--radius);
  background: var(--card);
}

h2 {
  font-size: 1.35rem;
}

dl {
  display: grid;
  grid-template-columns: repeat(4, minmax(0, 1fr));
  gap: 0.5rem 1rem;
  margin: 0;
}

dt,
small,
.kind,
.nil {
  color: var(--muted-foreground);
  font-weight: normal;
}

dd {
  margin: 0;
  color: var(--foreground);
  font-size: 1.6rem;
  font-weight: bold;
  line-height: 1.1;
}

/* Judgment is hatched and square, and luck is solid and round. */
.by-judgment {
  background: repeating-linear-gradient(135deg, var(--lamp) 0 2px, transparent 2px 5px);
  box-shadow: inset 0 0 0 1px var(--lamp);
}

.by-luck {
  border-radius: 0.5rem;
  background: var(--ice);
}

.swatch {
  display: inline-block;
  width: 1.5rem;
  height: 0.75rem;
  margin-right: 0.4rem;
}

ol {
  margin: 0;
  padding: 0;
  list-style: none;
  font-size: 0.95rem;
}

li {
  display: grid;
  grid-template-columns: 16rem 4.6rem minmax(0, 1fr) 3.9rem;
  align-items: center;
  column-gap: 0.4rem;
  margin: 0;
  border-top: 1px solid var(--border);
}

.kind {
  grid-column: -4;
  font-size: 0.85rem;
}

b {
  text-align: right;
  white-space: nowrap;
}

.track {
  position: relative;
  align-self: stretch;
  min-height: 1.5rem;
}

.track > * {
  position: absolute;
}

.step {
  inset-block: calc(50% - 0.45rem);
  min-width: 2px;
}

/* These lead from the step above to the step below. */
.joint {
  height: 50%;
  border-left: 1px solid var(--muted-foreground);
}

.below {
  top: 50%;
}

.zero {
  height: 100%;
  border-left: 1px dashed var(--lives_lost);
}

.mark {
  top: 50%;
  width: 0.65rem;
  height: 0.65rem;
  background: var(--foreground);
  translate: -50% -50%;
  rotate: 45deg;
}

@media (width < 700px) {
  dl {
    grid-template-columns: repeat(2, minmax(0, 1fr));
  }

  li {
    grid-template-columns: 4.2rem minmax(0, 1fr) 3.9rem;
  }

  .name {
    grid-column: 1 / -1;
    padding-top: 0.2rem;
  }
}
