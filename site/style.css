@import "stet/look";

@palette { color: #b5352a; gray: warm }

:root {
  --font-heading: "Iowan Old Style", "Palatino Linotype", Palatino, serif;
  --paper: #f6eedd;
  --ink: #2c2419;
  --faded-ink: #6b5d48;
  --rule: #dccfb4;
  --indigo: #24406e;
  --ribbon: #17756d;
  --thread: #b5352a;
  --caution: #96330f;

  /* The picture's width over its height, as in drawing/layout.stet. */
  --picture-ratio: 820 / 720;
}

body {
  min-height: 100dvh;
  background: #1b1410 radial-gradient(120% 90% at 38% 30%, #3d2c20, #1b1410) fixed;
}

.page {
  /* The picture's column is as large as it can be without scrolling, but not too narrow. */
  --picture-width: max(34rem, (100dvh - 4.5rem) * var(--picture-ratio));
  max-width: calc(var(--picture-width) + 27.5rem);
  margin-inline: auto;
  padding: 0 1rem 0.5rem;
  background: none;
  color: #f0e6d2;
}

.masthead {
  display: flex;
  align-items: center;
  gap: 0.25rem;
  min-height: 3.75rem;
  padding-left: 1rem;
}

h1 {
  margin: 0 auto 0 0;
  font-size: 1.6rem;
  font-weight: 500;
}

main {
  display: grid;
  grid-template-columns: minmax(0, 1fr) 24.5rem;
  gap: 1rem;
  align-items: start;
}

/* The picture. */

canvas {
  display: block;
  width: 100%;
  aspect-ratio: var(--picture-ratio);
  touch-action: none;
  user-select: none;
}

canvas.playable { cursor: crosshair; }
canvas:focus-visible { outline: 2px solid #ffe296; outline-offset: -2px; border-radius: 0.5rem; }

/* The whole picture fits the window. It takes every touch, so it leaves some room to scroll by. */
.worktable { position: sticky; top: 0; width: min(100%, (100svh - 3rem) * var(--picture-ratio)); margin-inline: auto; }
.keys { display: none; position: absolute; inset: auto 0 0.4rem; margin: 0; color: #ffe296; font-size: 0.85rem; text-align: center; pointer-events: none; }
canvas.playable:focus-visible ~ .keys { display: block; }

.invitation {
  position: absolute;
  top: 39%;
  left: 50%;
  width: max-content;
  max-width: 80%;
  margin: 0;
  padding: 1rem 1.6rem;
  translate: -50% -50%;
  rotate: -1.5deg;
  border-radius: 4px;
  outline: 1.5px dashed var(--thread);
  outline-offset: -7px;
  background: var(--paper);
  color: var(--faded-ink);
  box-shadow: 0 5px 18px rgb(0 0 0 / 0.45);
  text-align: center;
  pointer-events: none;
  transition: opacity 0.3s;
}

.invitation strong { display: block; color: var(--ink); font: italic 1.45rem/1.3 var(--font-heading); }
.invitation.aside { opacity: 0; }

/* The sheet of paper beside the picture. */

.sheet, .paper {
  --secondary: #e8dcc2;
  --muted: #e8dcc2;
  --accent: #ede2ca;
  --border: var(--rule);
  --background: var(--paper);
  --card: var(--paper);
  --popover: var(--paper);
}

.sheet {
  margin-top: 0.6rem;
  border-radius: 0.5rem;
  background: var(--paper);
  color: var(--ink);
  box-shadow: 0 4px 14px rgb(0 0 0 / 0.45);
  outline: none;
}

.sheet > section {
  display: grid;
  grid-template-columns: minmax(0, 1fr);
  gap: 0.6rem;
  padding: 0.9rem 1.15rem 1rem;
}

.sheet > section + section { border-top: 1.5px dashed var(--rule); }
.sheet header { display: flex; margin: 0; align-items: center; justify-content: space-between; gap: 0.5rem; }
.sheet h2 { margin: 0; font: 600 1.3rem/1.2 var(--font-heading); }
.sheet p { margin: 0; color: var(--faded-ink); font-size: 0.85rem; line-height: 1.4; }
.sheet footer { display: flex; flex-wrap: wrap; gap: 0.5rem; }
.sheet footer > * { flex: 1 1 auto; }
.sheet > section > button { height: auto; white-space: normal; }

.sheet > .label { gap: 0.2rem; padding-block: 0.65rem; border-radius: 0.5rem 0.5rem 0 0; background: var(--indigo); color: #fff8ea; }
.sheet > .label + section { border-top: none; }
.sheet .label h2 { font-size: 1.1rem; font-style: italic; font-weight: 500; }
.sheet .label :is(p, span) { color: #d3ddf0; font-size: 0.8rem; }
.sheet .label p.seen { color: #ffe296; }

/* The controls for scattering and guessing. */

.pincushion { display: grid; justify-items: end; font-size: 0.78rem; color: var(--faded-ink); }
.pins { display: flex; gap: 3px; }
.pins i { width: 8px; height: 8px; border-radius: 50%; background: var(--thread); }
.pins i.spent { background: var(--rule); }

.falls { display: flex; flex-wrap: wrap; align-items: center; gap: 0.6rem; }
.falls .segmented { flex: none; }

/* A slider takes a line of its own, if a finger wouldn't have 120 pixels of it otherwise. */
.slider, .guesses dd { flex: 1 1 calc(120px + 5.75rem); min-width: 0; }
.slider { display: flex; align-items: center; gap: 0.4rem; }
.slider input { flex: 1; min-width: 0; }
.slider output { min-width: 2.2em; text-align: right; white-space: nowrap; font-variant-numeric: tabular-nums; }

.direction { flex: none; width: 1.6rem; fill: var(--indigo); stroke: var(--indigo); stroke-width: 0.7; }

.sheet .guesses { grid-template-columns: minmax(0, 1fr); gap: 0.2rem; }
.sheet .guesses > div { display: flex; flex-wrap: wrap; align-items: center; min-height: 2rem; }
.guesses dt { width: 3.9rem; }
.guesses output { min-width: 3.3em; }
.guesses .missing { color: var(--caution); }

/* The notebook, and the results. */

.sheet dl { display: grid; gap: 0.65rem; margin: 0; }
.sheet dl > div { display: grid; grid-template-columns: 3.9rem minmax(0, 1fr); align-items: baseline; }
.sheet dt { color: var(--faded-ink); font-size: 0.7rem; font-weight: 600; letter-spacing: 0.08em; text-transform: uppercase; }
.sheet dd { grid-column: 2; margin: 0; }

.figure { font: 1.35rem/1.25 var(--font-heading); }
.figure small { color: var(--faded-ink); font-size: 0.95rem; }
.figure.unknown { color: var(--faded-ink); font-style: italic; }
.figure .direction { display: inline; margin-left: 0.4rem; vertical-align: -0.35rem; }
.note { color: var(--faded-ink); font-size: 0.8rem; line-height: 1.35; }
.sheet .note.caution { margin-top: 0.45rem; padding-left: 0.5rem; border-left: 2px solid; color: var(--caution); }

.results .figure { display: flex; align-items: baseline; justify-content: space-between; }
#score { flex: none; color: var(--thread); font: 2.3rem/1 var(--font-heading); }
#score small { color: var(--faded-ink); font-size: 0.95rem; }
.lessons { display: grid; gap: 0.4rem; margin: 0 0 0.4rem; padding-left: 1.1rem; font-size: 0.85rem; line-height: 1.4; }

.bars { display: flex; gap: 0.5rem; padding-top: 0.35rem; }
.bars > div { display: grid; justify-items: center; width: 2rem; }
.bars .well { display: flex; align-items: end; justify-content: center; width: 100%; height: 2.2rem; border-bottom: 1px solid var(--faded-ink); color: var(--faded-ink); }
.bars i { width: 70%; border-radius: 2px 2px 0 0; background: #d99a2b; transition: height 0.3s; }
.bars .direction { width: 1.35rem; margin-top: 2px; }

/* How a day stands, above the thread's label. */

.sheet > .standing { gap: 0.3rem; padding-block: 0.6rem; }
.sheet > .standing + .label { border-top: none; border-radius: 0; }
.standing header { font-size: 0.85rem; }
.standing p > span { display: block; }
.standing p.seen { color: var(--caution); }
.standing .pins { justify-content: space-between; gap: 0; }
.standing .pins i { width: 7px; height: 7px; }

/* The day's card, which takes the place of the picture. */

main.day-done { grid-template-columns: minmax(0, 30rem); justify-content: center; }
.day-card tr { --row-background: var(--paper); }

/* The dialogs. */

dialog.paper { width: min(44rem, 100vw - 1rem); max-width: none; background: var(--paper); color: var(--ink); }
.paper > p { margin: 0.4rem 0 0.8rem; }
.paper h2 { margin: 0; font: 600 1.5rem/1.2 var(--font-heading); outline: none; }

.paper .confirm h2 { margin-bottom: 0.75rem; }

.paper footer { align-items: center; }
.ledger { max-height: 58dvh; }
dialog.paper:has(.ledger) { width: min(56rem, 100vw - 1rem); }
.ledger td { white-space: nowrap; }
.ledger td.counts { white-space: normal; }
#total { flex: 1; }

/* A patch's name stays beside the start of a long list. In a narrower window, the rows are cards. */
@media (width >= 48rem) {
  .ledger td { padding-block: 0.65rem; vertical-align: baseline; }
}

.sample { width: 100%; border-radius: 0.5rem; background: #111a30; }
.sample polyline { fill: none; stroke: #e5483e; stroke-width: 11; }
.sample line { stroke: #ffd666; stroke-width: 14; stroke-linecap: round; }
.sample circle { fill: #ffd666; }
.sample text { fill: #20140c; font: 700 95px system-ui, sans-serif; text-anchor: middle; dominant-baseline: central; }

.explained { display: grid; grid-template-columns: 4.5rem 1fr; gap: 0.7rem; margin: 0.3rem 0 0; }
.explained dt { color: var(--ink); font: 600 1.05rem var(--font-heading); }
.explained dt small { display: block; color: var(--faded-ink); font: 0.75rem var(--font-sans); }
.explained dd { margin: 0; }

.threads { display: grid; grid-template-columns: repeat(auto-fit, minmax(min(16rem, 100%), 1fr)); gap: 0.6rem; }
.threads button { display: grid; grid-template-columns: 1fr auto; align-content: start; align-items: baseline; gap: 0.25rem; padding: 0.75rem 0.9rem; border: 1.5px dashed #c3b28e; border-radius: 0.5rem; text-align: left; white-space: normal; }
.threads button:last-child { grid-column: 1 / -1; }
.threads button:hover { border-color: var(--thread); background: #fdf8ec; }
.threads strong { font: 600 1.1rem var(--font-heading); }
.threads .best { color: var(--ribbon); font-size: 0.8rem; }
.threads .note { grid-column: 1 / -1; }

/* Small windows. In a narrow one, the sheet goes below the picture. */

@media (width < 56rem) {
  .worktable { position: relative; }
  .sheet { margin: 0.25rem 0.5rem; }
  .page { padding-inline: 0; }
  .masthead { gap: 0; min-height: 3rem; padding-inline: 0.75rem 0.25rem; }
  .masthead button { padding-inline: 0.55rem; }
  h1 { font-size: 1.05rem; line-height: 1.1; }
  main { grid-template-columns: minmax(0, 1fr); gap: 0; }
}

@media (width < 56rem) or (height < 30rem) {
  .invitation { font-size: 0.8rem; }
  .invitation strong { font-size: 1.05rem; }
}
