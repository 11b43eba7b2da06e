.choice {
  outline: none;
  display: grid;
  gap: 0.6rem;
}

.latest {
  min-height: 1.5em;
  color: var(--ice);
  font-style: italic;
}

.loss {
  color: var(--lives_lost);
}

h1 {
  font-size: 1.6rem;
}

hgroup p {
  margin: 0;
  color: var(--foreground);
  font-size: 1.05rem;
}

.primary {
  justify-self: start;
}

.cards {
  display: flex;
  flex-wrap: wrap;
  gap: 0.6rem;
}

article {
  position: relative;
  flex: 2 1 17rem;
  display: grid;
  align-content: start;
  padding: 0.6rem 0.7rem;
  border: 1px solid var(--border);
  border-radius: var(--radius);
  background: var(--card);
  animation: appear 0.5s;
  transition: border-color 0.15s, opacity 0.3s;
}

article.scout {
  flex: 1 1 12rem;
}

article:has(:enabled):hover,
article:has(:focus-visible),
article.given {
  border-color: var(--lamp);
  box-shadow: 0 0 1.2rem rgb(255 200 110 / 0.15);
}

article:has(:disabled):not(.given) {
  opacity: 0.35;
}

/* The whole card is the button's target. */
article button,
article button:is(:hover, :active, :disabled) {
  position: static;
  background: none;
  color: var(--lamp);
  font-size: 1.1rem;
  font-weight: bold;
  opacity: 1;
  transform: none;
  scale: none;
}

article button::after {
  content: "";
  position: absolute;
  inset: 0;
  z-index: 1;
}

small,
article p {
  color: var(--muted-foreground);
}

ul {
  display: grid;
  gap: 2px;
  margin: 0.3rem 0 0;
  padding: 0;
  list-style: none;
}

li {
  display: flex;
  gap: 0.3rem;
  margin: 0;
  padding: 0.1rem 0.35rem;
  background: linear-gradient(to right, #28506f var(--chance), #0c1e30 var(--chance));
  font-size: 0.875rem;
  line-height: 1.4;
}

.level {
  white-space: nowrap;
}

.percent {
  color: var(--ice);
}

.cost {
  margin-left: auto;
  text-align: right;
}

/* A row only wraps between its phrases, so that "may be" is never parted from "frozen out". */
.cost span {
  white-space: nowrap;
}

em {
  margin-right: 0.2rem;
  color: #ffa596;
}

.ruled-out {
  background: none;
  color: #6f879b;
}

.ruled-out .level {
  text-decoration: line-through;
}
