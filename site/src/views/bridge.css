.bridge {
  display: grid;
  grid-template-columns: minmax(0, 1fr) clamp(18rem, 26vw, 24rem);
  gap: 1rem;

  /* The chart is only as wide as leaves room for the cards beneath it. */
  max-width: clamp(1200px, 230dvh - 500px, 1500px);
  min-height: min(100dvh - 3.25rem, 58rem);
  margin: 0 auto;
  padding: 0 1rem 1rem;
}

.helm {
  display: flex;
  flex-direction: column;
  gap: 0.75rem;
}

aside {
  display: flex;
  flex-direction: column;
  gap: 0.75rem;
}

.calendar p {
  display: flex;
  align-items: baseline;
  justify-content: space-between;
  gap: 0.5rem;
}

.calendar small {
  color: var(--muted-foreground);
}

.calendar strong {
  font-size: 1.6rem;
  white-space: nowrap;
}

.days {
  display: flex;
  margin-bottom: 0.25rem;
  gap: 2px;
}

.days i {
  flex: 1;
  height: 0.9rem;
  border-radius: 2px;
  background: #1b3650;
}

.days .doubt {
  background: repeating-linear-gradient(135deg, var(--ice) 0 2px, #1b3650 2px 5px);
}

.days .shut {
  background: var(--ice);
}

.days .gone {
  background: var(--lamp);
}

.days .gone.shut {
  background: var(--lives_lost);
}

.ships {
  display: grid;
  grid-template-columns: repeat(3, 1fr);
  gap: 0.35rem;
  margin: 0;
  padding: 0;
  list-style: none;
}

.ships li {
  display: grid;
  margin: 0;
  padding: 0.3rem 0.55rem;
  border-left: 3px solid var(--tone, var(--all_through));
  background: var(--card);
  line-height: 1.25;
}

.ships small {
  color: var(--tone, var(--muted-foreground));
}

.holed {
  --tone: var(--ships_short);
}

.sunk {
  --tone: var(--lives_lost);
}

.gone_home {
  --tone: var(--muted-foreground);
}

:is(.sunk, .gone_home) b {
  color: var(--muted-foreground);
  text-decoration: line-through;
}

@media (width < 960px) {
  .bridge {
    grid-template-columns: minmax(0, 1fr);
  }

  aside {
    display: contents;
  }

  .calendar {
    order: -1;
  }
}
