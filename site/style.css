@import "stet/look";

@palette { color: #f2b552; gray: cool }

/* The page is always a polar night, whatever the device prefers. */
:root,
body {
  background: #081523;
  color-scheme: dark;
}

.dark {
  outline: none;
  overflow-x: clip;
  color: var(--foreground);
  --background: #081523;
  --foreground: #e9f0f4;
  --card: #11263a;
  --popover: #11263a;
  --secondary: #1d3a55;
  --accent: #28506f;
  --muted: #11263a;
  --border: #29445c;
  --muted-foreground: #9fb5c6;
  --primary-text: #ffcd78;
  --primary: #ffcd78;
  --primary-foreground: #1d1708;
}

:root {
  --radius: 5px;
  --font-size: 16px;
  --font-sans: "Iowan Old Style", "Palatino Linotype", Palatino, Georgia, serif;
  --font-heading: var(--font-sans);
  --typewriter: "Courier Prime", "Courier New", monospace;

  --lamp: #ffcd78;
  --ice: #b5d8ec;
  --paper: #efe6d0;
  --ink: #26221b;

  /* One color for each outcome. */
  --all_through: #6fdcb4;
  --ships_short: #f0c860;
  --frozen_out: #8fa9f5;
  --lives_lost: #ff7d6e;
}

p,
h1,
h2 {
  margin: 0;
}

button.primary {
  min-height: 2.75rem;
  padding-inline: 1.25rem;
  font-size: 1.05rem;
  font-weight: bold;
}

.masthead {
  display: flex;
  align-items: center;
  gap: 1rem;
  max-width: 1500px;
  height: 3.25rem;
  margin: 0 auto;
  padding: 0 1rem;
  white-space: nowrap;
}

.masthead .brand {
  width: auto;
  font-size: 1.15rem;
  font-variant: small-caps;
}

.masthead .muted {
  margin-right: auto;
}

@media (width < 560px) {
  .masthead {
    flex-wrap: wrap;
    gap: 0 1rem;
    height: auto;
    padding-block: 0.4rem;
  }

  .masthead .brand {
    width: 100%;
  }
}

.eyebrow {
  color: var(--lamp);
  font-size: 0.8rem;
  letter-spacing: 0.14em;
  text-transform: uppercase;
}

@keyframes appear {
  from {
    opacity: 0;
  }
}

/* An outcome or a finding sets the tone of whatever shows it. */
.all_through,
.sound {
  --tone: var(--all_through);
}

.ships_short,
.doubtful {
  --tone: var(--ships_short);
}

.frozen_out {
  --tone: var(--frozen_out);
}

.lives_lost,
.blunder {
  --tone: var(--lives_lost);
}

.stamp {
  padding: 0.1rem 0.9rem;
  border: 4px double;
  border-radius: 6px;
  color: var(--tone);
  font: bold clamp(1.15rem, 3vw, 1.5rem) / 1.4 var(--typewriter);
  letter-spacing: 0.08em;
  text-transform: uppercase;
  white-space: nowrap;
  rotate: -5deg;
}

@keyframes stamp {
  from {
    opacity: 0;
    scale: 1.8;
  }
}
