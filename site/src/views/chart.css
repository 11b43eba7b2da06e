.chart {
  overflow: hidden;
  background: #0b2238;
}

/* On a narrow screen the chart keeps its size, and slides to follow the icebreaker. */
.layers {
  --width: max(100%, 780px);
  position: relative;
  left: calc(var(--focus, 0) * (100% - var(--width)));
  width: var(--width);
  aspect-ratio: 1200 / 520;
  transition: left 1.6s ease-in-out;
}

/* A finished voyage has nothing to follow, so it's shown whole. */
.still {
  width: 1200px;
  max-width: 100%;
}

.still .layers {
  --width: 100%;
}

.terrain,
.ice,
.scene {
  position: absolute;
  inset: 0;
  width: 100%;
  height: 100%;
}
