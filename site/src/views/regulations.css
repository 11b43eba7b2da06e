.regulations {
  display: grid;
  gap: 0.75rem;
  white-space: normal;
}

h2 {
  outline: none;
}

dl {
  display: block;
  margin: 0;
}

dl div {
  display: flex;
  justify-content: space-between;
  border-bottom: 1px dotted var(--border);
}

dt {
  color: var(--ice);
  font-weight: normal;
}

dd {
  margin: 0;
  font-weight: bold;
}
