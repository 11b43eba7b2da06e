.bridge {
  display: grid;
  grid-template-columns: minmax(0, 1fr) clamp(18rem, 26vw, 24rem);
  gap: 1rem;
  max-width: 1500px;
  min-height: min(100dvh - 3.25rem, 58rem);
  margin: 0 auto;
  padding: 0 1rem 1rem;
}

.helm {
  display: flex;
  flex-direction: column;
  gap: 0.75rem;
}

aside {
  display: flex;
  flex-direction: column;
  gap: 0.75rem;
}

.calendar p {
  display: flex;
  align-items: baseline;
  justify-content: space-between;
  gap: 0.5rem;
}

.calendar small {
  color: var(--muted-foreground);
}

.calendar strong {
  font-size: 1.6rem;
  white-space: nowrap;
}

.days {
  display: flex;
  margin-bottom: 0.25rem;
  gap: 2px;
}

.days i {
  flex: 1;
  height: 0.9rem;
  border-radius: 2px;
  background: #1b3650;
}

.days .doubt {
  background: repeating-linear-gradient(135deg, var(--ice) 0 2px, #1b3650 2px 5px);
}

.days .shut {
  background: var(--ice);
}

.days .gone {
  background: var(--lamp);
}

.days .gone.shut {
  background: var(--lives_lost);
}

.ships {
  display: grid;
  grid-template-columns: repeat(3, 1fr);
  gap: 0.35rem;
  margin: 0;
  padding: 0;
  list-style: none;
}

.ships li {
  display: grid;
  margin: 0;
  padding: 0.3rem 0.55rem;
  border-left: 3px solid var(--tone, var(--all_through));
  background: var(--card);
  line-height: 1.25;
}

.ships small {
  color: var(--tone, var(--muted-foreground));
}

.holed {
  --tone: var(--ships_short);
}

.sunk {
  --tone: var(--lives_lost);
}

.gone_home {
  --tone: var(--muted-foreground);
}

:is(.sunk, .gone_home) b {
  color: var(--muted-foreground);
  text-decoration: line-through;
}

.logbook {
  flex: 1 1 0;
  display: flex;
  flex-direction: column;
  min-height: 18rem;
  border-radius: var(--radius);
  background: var(--paper);
  color: var(--ink);
}

.logbook h2 {
  margin: 0 0.9rem;
  padding: 0.7rem 0 0.4rem;
  border-bottom: 3px double var(--ink);
  font-size: 1.05rem;
  font-variant: small-caps;
}

.logbook ol {
  flex: 1 1 0;
  margin: 0;
  padding: 0.4rem 0.9rem 0.9rem;
  overflow-y: auto;
  list-style: none;
  scrollbar-color: #a89b7d transparent;
}

.logbook li {
  display: grid;
  grid-template-columns: 3.4rem 1fr;
  align-items: baseline;
  margin: 0.4rem 0 0;
  line-height: 1.3;
  animation: appear 0.8s;
}

.day {
  font-size: 0.85rem;
  font-weight: bold;
}

.report .words {
  color: #2c5676;
  font: 0.8rem/1.35 var(--typewriter);
}

.loss .words {
  color: #96251b;
}

@media (width < 960px) {
  .bridge {
    grid-template-columns: minmax(0, 1fr);
  }

  .logbook {
    min-height: 22rem;
  }
}
