.heads {
  display: grid;
  grid-template-columns: fit-content(25%) repeat(2, minmax(0, 1fr));
  column-gap: clamp(0.4rem, 1.5vw, 1.25rem);
  font-size: 0.95rem;
}

.period {
  padding-bottom: 0.2rem;
  color: var(--muted-foreground);
  text-align: center;
}

.head,
.figure {
  display: flex;
  align-items: center;
  min-height: 2.4rem;
  border-top: 1px solid var(--border);
  line-height: 1.1;
}

/* Zero is the line down its middle. The bar is on one side of that, and its number on the other. */
.figure {
  position: relative;
  background: linear-gradient(var(--muted-foreground) 0 0) center / 1px 100% no-repeat;
}

.bar {
  position: absolute;
  left: 50%;
  min-width: 2px;
  height: 1rem;
  background: var(--all_through);
}

b {
  position: absolute;
  right: calc(50% + 0.25rem);
}

.against .bar {
  right: 50%;
  left: auto;
  background: var(--lives_lost);
}

.against b {
  right: auto;
  left: calc(50% + 0.25rem);
}

small,
.nil b {
  color: var(--muted-foreground);
  font-weight: normal;
}
