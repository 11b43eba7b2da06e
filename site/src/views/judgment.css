.judgment {
  display: grid;
  grid-template-columns: minmax(0, 1fr) 25rem;
  gap: 1.5rem 3rem;
  max-width: 68rem;
  margin: 0 auto;
  padding: 0.75rem 1rem 2rem;
}

.summing-up {
  display: grid;
  align-content: center;
  gap: 1.1rem;
}

h1 {
  margin: 0.2rem 0 0.4rem;
  font-size: clamp(2.2rem, 5vw, 3.4rem);
  line-height: 1.05;
  animation: appear 1.5s;
}

hgroup p:not(.eyebrow) {
  color: var(--foreground);
  font-size: 1.15rem;
}

.practice {
  padding: 0.5rem 0.9rem;
  border: 1px dashed var(--lamp);
  border-radius: var(--radius);
}

dl {
  display: grid;
  grid-template-columns: repeat(auto-fit, minmax(14rem, 1fr));
  gap: 0.75rem 1.5rem;
  margin: 0;
}

dl div {
  padding-left: 0.75rem;
  border-left: 2px solid var(--border);
}

dt {
  color: var(--muted-foreground);
  font-weight: normal;
}

dd {
  margin: 0;
  color: var(--foreground);
}

.quarters {
  display: grid;
  grid-template: auto 1fr 1fr / auto 1fr 1fr;
  gap: 0.4rem;
  min-height: 18rem;
}

.axis {
  color: var(--muted-foreground);
  font-size: 0.75rem;
  letter-spacing: 0.14em;
  text-align: center;
  text-transform: uppercase;
}

.upright {
  writing-mode: vertical-rl;
  rotate: 180deg;
}

.quarter {
  display: grid;
  place-content: center;
  padding: 0.5rem;
  border: 1px solid var(--border);
  border-radius: var(--radius);
  color: var(--muted-foreground);
  text-align: center;
}

.earned {
  border: 5px double var(--ink);
  background: var(--paper);
  box-shadow: 0 0 2.5rem rgb(255 205 120 / 0.35);
  color: var(--ink);
  rotate: -2deg;
}

.earned b {
  font-size: 1.35rem;
  line-height: 1.15;
}

@media (prefers-reduced-motion: no-preference) {
  .earned {
    animation: stamp 0.3s 0.4s ease-in backwards;
  }
}

.findings {
  grid-column: 1 / -1;
}

/* Left alone, the rows have the palette's gray, and not the page's navy. */
.findings :global(tr) {
  --row-background: var(--background);
}

@media (hover: hover) {
  .findings :global(tbody tr:hover) {
    --row-background: var(--muted);
  }
}

.finding {
  color: var(--tone);
}

@media (width < 860px) {
  .judgment {
    grid-template-columns: minmax(0, 1fr);
  }
}
