@import "stet/look";

@palette { color: #a4ee62; gray: cool }

:root {
  color-scheme: dark;
  --font-heading: "Iowan Old Style", "Palatino Linotype", Palatino, Georgia, serif;
  --radius: 12px;
  --night: #0b0a14;
  --stone: #1a1729;
  --mortar: #37324f;
  --brass: #f3c05a;
  --slime: #b4f57a;
}

body { margin: 0; background: var(--night); }
main { height: 100dvh; outline: none; }

/* The title screen */

.title { display: grid; grid-template: minmax(0, 1fr) / minmax(0, 1fr) minmax(0, 37rem); height: 100%; }

.menu {
  display: grid;
  align-content: safe center;
  gap: 1.1rem;
  padding: 1.5rem 2.2rem;
  overflow-y: auto;
  border-inline-start: 1px solid var(--mortar);
  background: var(--stone);
}

.menu h1, .menu h2, .menu p { margin: 0; }
.menu h1 { max-width: 8em; font-size: clamp(2.3rem, 8vh, 4rem); line-height: 1; }
.menu h1 em { font-style: normal; }
.menu h1 .key { color: var(--brass); }
.menu h1 .slime { color: var(--slime); text-shadow: 0 0 1.2rem rgb(140 240 100 / 0.45); }
.menu header { display: flex; align-items: baseline; justify-content: space-between; margin-bottom: -0.5rem; }
.menu h2 { font: 700 1.25rem var(--font-heading); }
.menu header p, .pitch { color: #bdb8d6; }
.pitch { font-size: 1.05rem; }

.start { display: flex; flex-wrap: wrap; align-items: center; gap: 1rem 1.8rem; }
.start button { min-width: 9rem; min-height: 3.6rem; font-size: 1.3rem; font-weight: 700; }

.dungeons { display: grid; grid-template-columns: 1fr 1fr; gap: 0.45rem; margin: 0; padding: 0; list-style: none; }
.dungeons li { display: grid; margin: 0; }

.dungeons button {
  display: grid;
  grid-template-columns: auto 1fr auto;
  align-items: center;
  gap: 0.15rem 0;
  padding: 0.45rem 0.8rem;
  border: 1px solid var(--mortar);
  border-radius: var(--radius);
  background: var(--night);
  text-align: start;
}

.dungeons button:hover { border-color: var(--slime); }
.dungeons .numeral { grid-row: span 2; min-width: 1em; text-align: center; font: 700 1.6rem var(--font-heading); }
.dungeons .name { grid-column: span 2; }

.ribbon { display: flex; gap: 0.3rem; color: #575074; }
.ribbon .earned { color: var(--brass); }

/* On a laptop, the name goes on one line and the gaps close up, to leave room for all the dungeons. */
@media (height < 54rem) and (orientation: landscape) {
  .menu { row-gap: 0.8rem; }
  .menu h1 { max-width: none; font-size: 2.5rem; }
  .menu .instructions { row-gap: 0.2rem; }
}

@media (width < 56rem) and (orientation: portrait) {
  main:has(.title) { height: auto; }
  .title { grid-template: 38dvh auto / minmax(0, 1fr); min-height: 100dvh; }
  .menu { padding: 1.2rem 1rem; border: 0; }
  .menu h1 { font-size: 2.4rem; }
  .start button { width: 100%; }
}

/* A dungeon */

.dungeon { display: grid; grid-template: auto minmax(0, 1fr) auto auto / minmax(0, 1fr); height: 100%; user-select: none; }

.stage { position: relative; min-height: 0; }
.stage canvas { position: absolute; inset: 0; width: 100%; height: 100%; }
.dungeon canvas { cursor: crosshair; touch-action: none; }

.bar {
  display: flex;
  align-items: center;
  gap: 0.4rem;
  padding: 0.45rem 1rem;
  border-bottom: 1px solid var(--mortar);
  background: var(--stone);
}

.bar h1 {
  flex: 1;
  min-width: 0;
  margin: 0;
  overflow: hidden;
  font-size: 1.3rem;
  text-overflow: ellipsis;
  white-space: nowrap;
}

.numeral { margin-inline-end: 0.6rem; color: var(--brass); }

.yours { display: flex; align-items: center; gap: 0.7rem; color: var(--muted-foreground); }
.key-badge { width: 7.5rem; height: 2.4rem; }

.clock { min-width: 5rem; margin: 0 0.6rem 0 0; font-size: 1.1rem; font-variant-numeric: tabular-nums; text-align: end; }

.hint {
  position: relative;
  display: flex;
  align-items: center;
  justify-content: center;
  gap: 1rem;
  min-height: 3.6rem;
  padding: 0.5rem 1rem;
  border-top: 1px solid var(--mortar);
  background: var(--stone);
  font-size: 1.05rem;
}

.hint p { margin: 0; text-align: center; text-wrap: balance; }
.hint button { flex: none; }

.advice { position: absolute; inset: 0 0.5rem; display: grid; place-content: center; pointer-events: none; }
.hint:has(.advice p) > p { visibility: hidden; }

.advice p {
  margin: 0;
  padding: 0.3rem 1.1rem;
  border-radius: 2rem;
  background: var(--brass);
  color: #2a1a05;
  font-weight: 600;
  text-align: center;
}

.pads { display: none; }

@media (pointer: coarse) {
  .pads { display: flex; gap: 0.6rem; padding: 0.2rem 0.8rem 0.9rem; background: var(--stone); }
  .pads button { flex: 0 1 4.6rem; height: 4.2rem; padding: 0; border: 1px solid var(--mortar); touch-action: none; }
  .pads button:nth-child(4) { margin-inline-start: auto; }
  .pads svg { width: 2rem; height: 2rem; }
  .pads .held { background: var(--slime); color: var(--night); }
}

/* On a phone that's held sideways, the pads float over the dungeon. */
@media (pointer: coarse) and (height < 32rem) {
  .pads { grid-area: 2 / 1; align-self: end; z-index: 1; background: none; opacity: 0.75; pointer-events: none; }
  .pads button { pointer-events: auto; }
  .dungeon .stage { grid-area: 2 / 1; }
  .bar { padding-block: 0; }
  .hint { min-height: 0; padding-block: 0.2rem; font-size: 0.85rem; }
  .advice p { padding-block: 0; }

  /* The pads rest on the hint, so its button floats above them, or they'd drop as the slime woke. */
  .hint button { position: absolute; bottom: calc(100% + 5.6rem); left: 50%; translate: -50%; }
}

/* Where there's room, it goes between them, and the picture ends above it. */
@media (pointer: coarse) and (height < 32rem) and (width >= 35rem) {
  .hint button { bottom: calc(100% + 0.3rem); left: calc(50% + 2.6rem); }
  .dungeon:has(.hint button) .stage { margin-bottom: 3.3rem; }
}

/* Cards */

dialog { border: 1px solid var(--mortar); background: var(--stone); }
dialog::backdrop { background: rgb(5 3 12 / 0.5); backdrop-filter: none; }
dialog h2 { color: var(--brass); font: 700 2.2rem var(--font-heading); }
dialog footer { display: flex; flex-wrap: wrap; justify-content: end; gap: 0.5rem; }

.awards { display: grid; grid-template-columns: repeat(3, 1fr); gap: 0.5rem; padding: 0; list-style: none; }

.awards li {
  display: grid;
  grid-template-rows: auto 1fr auto;
  place-items: center;
  gap: 0.2rem;
  margin: 0;
  padding: 0.8rem 0.3rem;
  border: 1px dashed var(--mortar);
  border-radius: var(--radius);
  color: var(--muted-foreground);
  text-align: center;
}

.awards svg { width: 2rem; height: 2rem; }
.awards .earned { border: 1px solid var(--brass); background: rgb(243 192 90 / 0.1); color: var(--brass); }

.patterns { display: grid; grid-template-columns: auto 1fr; align-items: center; gap: 0 0.9rem; padding: 0.5rem 0.8rem; border-radius: var(--radius); background: var(--night); }
.patterns dt, .patterns dd { display: flex; flex-wrap: wrap; margin: 0; }
.patterns .key-badge { width: 6rem; }

dialog .instructions { margin-bottom: 1rem; }
.instructions { display: grid; grid-template-columns: auto 1fr; align-items: center; gap: 0.45rem 0.9rem; margin: 0; }
.instructions dt { display: flex; gap: 0.25rem; margin: 0; color: var(--slime); font-weight: 600; }
.instructions dd { margin: 0; }
.instructions kbd { min-width: 1.7rem; color: var(--foreground); font-size: 1rem; text-align: center; }

@media (width < 40rem) {
  .bar { gap: 0; padding-inline: 0.6rem 0.2rem; }
  .bar h1 { font-size: 0.95rem; line-height: 1.1; white-space: normal; }
  .bar .numeral { margin-inline-end: 0.3rem; }
  dialog footer button { flex: 1 0 auto; }
  .yours svg { width: 4.6rem; }
  .clock { min-width: 3.4rem; margin: 0; font-size: 0.9rem; }
  .hint { flex-direction: column; gap: 0.4rem; font-size: 0.9rem; }
}
