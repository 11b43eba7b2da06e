.inquiry {
  max-width: 1500px;
  margin: 0 auto;
  padding: 0 1rem 2rem;
}

.hearing {
  display: grid;
  grid-template-columns: minmax(0, 1fr);
  gap: 0.75rem;
  padding-top: 1rem;
}

header {
  display: flex;
  flex-wrap: wrap;
  align-items: center;
  justify-content: space-between;
  gap: 0.75rem clamp(0.5rem, 2.5vw, 2rem);
}

hgroup {
  flex: 1 1 26rem;
}

h1 {
  font-size: 1.9rem;
}

hgroup p {
  margin: 0;
}

hgroup .eyebrow {
  color: var(--lamp);
}

/* The finding waits until the fans have opened. */
hgroup .reasons {
  color: var(--foreground);
  font-size: 1.05rem;
  animation: appear 0.5s 2s backwards;
}

/* The margin is for its tilted corners. Until it comes down, it hangs unseen over the buttons. */
.stamp {
  margin-inline: 2px;
  pointer-events: none;
  animation: stamp 0.25s 2.3s ease-in backwards;
}

@media (prefers-reduced-motion: reduce) {
  hgroup .reasons,
  .stamp {
    animation: none;
  }
}

/* Nothing that differs between hearings is above this or to its right, so it stays in one place. */
.onward {
  order: -1;
  display: flex;
  flex-direction: row-reverse;
  align-items: center;
  justify-content: space-between;
  gap: 0.2rem;
  width: 100%;
}

.onward .primary {
  width: 10rem;
  padding-inline: 0;
}

.onward .link {
  color: var(--muted-foreground);
  font-size: 0.85rem;
}

.again {
  display: flex;
  align-items: center;
  gap: 0.2rem 0.75rem;
  width: 100%;
}

.again button {
  flex: none;
  min-height: 2.75rem;
  white-space: nowrap;
}

.again small {
  color: var(--muted-foreground);
  font-size: 0.85rem;
}

@media (width >= 960px) {
  hgroup {
    flex-basis: 0;
  }

  .onward {
    order: 0;
    flex-direction: column;
    align-self: start;
    width: auto;
  }
}

/* Where there's room, the two buttons are side by side, and level whatever is under each. */
@media (width >= 1100px) {
  .again {
    flex-direction: column;
    align-self: start;
    width: min-content;
    text-align: center;
  }
}

.evidence {
  display: flex;
  flex-wrap: wrap;
  align-items: center;
  gap: 0.4rem;
  margin: 0;
  padding: 0;
  list-style: none;
}

.evidence::before {
  content: "What you knew";
  margin-right: 0.3rem;
  color: var(--muted-foreground);
}

.evidence li {
  margin: 0;
  padding: 0.2rem 0.6rem;
  background: var(--paper);
  color: var(--ink);
  font: 0.8rem/1.4 var(--typewriter);
}

.trials {
  display: flex;
  flex-wrap: wrap;
  justify-content: center;
  gap: 0.75rem;
}

.signpost {
  text-align: center;
}

.legend {
  color: var(--muted-foreground);
  font-size: 0.9rem;
  text-align: center;
}

.hindsight {
  padding: 0.5rem 0.9rem;
  border: 1px dashed var(--border);
  border-radius: var(--radius);
}

.hindsight b {
  color: var(--ice);
}
