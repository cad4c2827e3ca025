@import "stet/look";

@palette { color: #a4ee62; gray: cool }

:root {
  color-scheme: dark;
  --font-heading: "Iowan Old Style", "Palatino Linotype", Palatino, Georgia, serif;
  --radius: 12px;
  --night: #0b0a14;
  --stone: #1a1729;
  --mortar: #37324f;
  --brass: #f3c05a;
  --slime: #b4f57a;
}

body { margin: 0; background: var(--night); }
main { height: 100dvh; outline: none; }

/* A dungeon */

.dungeon { display: grid; grid-template: auto minmax(0, 1fr) auto / minmax(0, 1fr); height: 100%; }

.stage { position: relative; min-height: 0; }
.stage canvas { position: absolute; inset: 0; width: 100%; height: 100%; }

.bar {
  display: flex;
  align-items: center;
  gap: 0.4rem;
  padding: 0.45rem 1rem;
  border-bottom: 1px solid var(--mortar);
  background: var(--stone);
}

.bar h1 {
  flex: 1;
  min-width: 0;
  margin: 0;
  overflow: hidden;
  font-size: 1.3rem;
  text-overflow: ellipsis;
  white-space: nowrap;
}

.numeral { margin-inline-end: 0.6rem; color: var(--brass); }

.yours { display: flex; align-items: center; gap: 0.7rem; color: var(--muted-foreground); }
.yours svg { width: 7.5rem; height: 2.4rem; }

.clock { min-width: 5rem; margin: 0 0.6rem 0 0; font-size: 1.1rem; font-variant-numeric: tabular-nums; text-align: end; }

.hint {
  margin: 0;
  padding: 0.7rem 1rem;
  border-top: 1px solid var(--mortar);
  background: var(--stone);
  font-size: 1.05rem;
  text-align: center;
  text-wrap: balance;
}

.advice, .prompt { position: absolute; inset-inline: 1rem; display: grid; justify-items: center; pointer-events: none; }

.advice { top: 0.8rem; }

.advice p {
  margin: 0;
  padding: 0.45rem 1.1rem;
  border-radius: 2rem;
  background: var(--brass);
  color: #2a1a05;
  font-weight: 600;
  text-align: center;
}

.prompt { bottom: 0.8rem; gap: 0.4rem; }
.prompt button { pointer-events: auto; }
.prompt small { padding: 0.1rem 0.6rem; border-radius: 1rem; background: var(--night); }

/* Cards */

dialog { border: 1px solid var(--mortar); background: var(--stone); }
dialog::backdrop { background: rgb(5 3 12 / 0.5); backdrop-filter: none; }
dialog h2 { color: var(--brass); font: 700 2.2rem var(--font-heading); }
dialog footer { display: flex; flex-wrap: wrap; justify-content: end; gap: 0.5rem; }

.awards { display: grid; grid-template-columns: repeat(3, 1fr); gap: 0.5rem; padding: 0; list-style: none; }

.awards li {
  display: grid;
  justify-items: center;
  gap: 0.2rem;
  margin: 0;
  padding: 0.8rem 0.3rem;
  border: 1px dashed var(--mortar);
  border-radius: var(--radius);
  color: var(--muted-foreground);
  text-align: center;
}

.awards svg { width: 2rem; height: 2rem; }
.awards .earned { border: 1px solid var(--brass); background: rgb(243 192 90 / 0.1); color: var(--brass); }

.instructions { display: grid; grid-template-columns: auto 1fr; align-items: center; gap: 0.45rem 0.9rem; margin: 0; }
.instructions dt { display: flex; gap: 0.25rem; margin: 0; color: var(--slime); font-weight: 600; }
.instructions dd { margin: 0; }
.instructions kbd { min-width: 1.7rem; color: var(--foreground); font-size: 1rem; text-align: center; }

@media (width < 40rem) {
  .bar { gap: 0; padding-inline: 0.6rem 0.2rem; }
  .bar h1 { font-size: 1rem; }
  .yours svg { width: 4.6rem; }
  .clock { min-width: 3.4rem; margin: 0; font-size: 0.9rem; }
  .hint { font-size: 0.9rem; }
}
