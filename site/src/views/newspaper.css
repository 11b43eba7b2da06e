.newsstand {
  display: grid;
  gap: 1rem;
  max-width: 54rem;
  margin: 0 auto;
  padding: 0 1rem 1.5rem;
}

article {
  min-width: 0;
  padding: 0.75rem clamp(0.9rem, 3vw, 2rem) 1.1rem;
  background: #e9e2d0;
  color: var(--ink);
  text-align: center;
  box-shadow: 0 1rem 3rem black, inset 0 0 4rem rgb(140 110 60 / 0.25);
  rotate: -0.5deg;
}

@media (prefers-reduced-motion: no-preference) {
  article {
    animation: hot-off-the-press 0.7s ease-out;
  }
}

@keyframes hot-off-the-press {
  from {
    rotate: -300deg;
    scale: 0.05;
  }
}

article p {
  margin: 0;
}

.name {
  font-size: clamp(1.4rem, 4vw, 1.9rem);
  font-variant: small-caps;
  font-weight: bold;
  letter-spacing: 0.06em;
}

.edition {
  display: flex;
  justify-content: space-between;
  gap: 1rem;
  border-top: 1px solid;
  border-bottom: 3px double;
  font-size: 0.8rem;
}

h1 {
  margin: 0.5rem 0 0.2rem;
  font-size: clamp(1.8rem, 5vw, 2.9rem);
  line-height: 1.05;
  text-transform: uppercase;
}

.standfirst {
  font-style: italic;
}

figure {
  margin: 0.5rem 0;
}

figure :global(.chart) {
  border: 1px solid #ddd;
  filter: grayscale(1) invert(1) contrast(1.25);
  mix-blend-mode: multiply;
}

figcaption {
  color: inherit;
  font-size: 0.8rem;
  font-style: italic;
}

.copy {
  display: grid;
  grid-template-columns: repeat(auto-fit, minmax(15rem, 1fr));
  gap: 0.6rem 1.5rem;
  line-height: 1.3;
  text-align: justify;
}

.story::first-letter {
  float: left;
  padding-right: 0.3rem;
  font-size: 2.8em;
  line-height: 0.9;
}

footer {
  position: relative;
  display: flex;
  flex-wrap: wrap;
  align-items: center;
  justify-content: space-between;
  gap: 0.5rem 1rem;
}
