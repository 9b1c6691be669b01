@import "stet/look";

@palette { color: #b5352a; gray: warm }

:root {
  --font-heading: "Iowan Old Style", "Palatino Linotype", Palatino, Georgia, serif;
  --paper: #f6eedd;
  --ink: #2c2419;
  --faded-ink: #6b5d48;
  --rule: #dccfb4;
  --indigo: #24406e;
  --ribbon: #17756d;
  --thread: #b5352a;
}

body {
  background: #1b1410 radial-gradient(120% 90% at 38% 30%, #3d2c20, #1b1410) fixed;
}

.page {
  /* The picture is as large as it can be without scrolling. */
  --picture-width: max(34rem, (100dvh - 4.5rem) * 820 / 720);
  max-width: calc(var(--picture-width) + 27.5rem);
  margin-inline: auto;
  padding: 0 1rem 0.5rem;
  background: none;
  color: #f0e6d2;
}

.masthead {
  display: flex;
  align-items: center;
  gap: 0.25rem;
  min-height: 3.75rem;
  padding-left: 1rem;
}

h1 {
  margin-right: auto;
  font-size: 1.6rem;
  font-weight: 500;
}

main {
  display: grid;
  grid-template-columns: minmax(0, 1fr) 24.5rem;
  gap: 1rem;
  align-items: start;
}

canvas {
  display: block;
  width: 100%;
  aspect-ratio: 820 / 720;
  touch-action: none;
  user-select: none;
}

@media (width < 56rem) {
  .page { padding-inline: 0; }
  .masthead { padding-inline: 0.75rem 0.25rem; }
  h1 { font-size: 1.05rem; }
  main { grid-template-columns: minmax(0, 1fr); gap: 0; }
}
