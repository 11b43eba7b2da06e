.logbook {
  border-radius: var(--radius);
  background: var(--paper);
  color: var(--ink);
}

.logbook h2 {
  margin: 0 0.9rem;
  padding: 0.7rem 0 0.4rem;
  border-bottom: 3px double var(--ink);
  font-size: 1.05rem;
  font-variant: small-caps;
}

.logbook ol {
  margin: 0;
  padding: 0.4rem 0.9rem 0.9rem;
  list-style: none;
}

.open {
  flex: 1 1 0;
  display: flex;
  flex-direction: column;
  min-height: 18rem;
}

.open ol {
  flex: 1 1 0;
  overflow-y: auto;
  scrollbar-color: #a89b7d transparent;
}

.logbook li {
  display: grid;
  grid-template-columns: 3.4rem 1fr;
  align-items: baseline;
  margin: 0.4rem 0 0;
  line-height: 1.3;
  animation: appear 0.8s;
}

.day {
  font-size: 0.85rem;
  font-weight: bold;
}

.report .words {
  color: #2c5676;
  font: 0.8rem/1.35 var(--typewriter);
}

.loss .words {
  color: #96251b;
}

@media (width < 960px) {
  .open {
    min-height: 24rem;
  }
}
