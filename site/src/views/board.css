/* rules/bends.stet has its own figures for the sizes of the board, a portrait and a name. If one
   changes here, change it there too. */
.board {
  --face: 3.1rem;
  --thread: 2.5px;
  --glide: 0.6s ease;
  position: relative;
  flex: 1;
  min-height: 17rem;
  margin: 0 0.75rem 0.7rem;
  user-select: none;
  background: radial-gradient(var(--border) 1px, transparent 1.2px) center / 22px 22px;
}

.board.crowded { --face: 2.1rem; --thread: 1.5px }

.portrait {
  position: absolute;
  width: var(--face);
  height: var(--face);
  padding: 0;
  border-radius: 50%;
  translate: -50% -50%;
  transition: left var(--glide), top var(--glide), opacity 0.2s;
  touch-action: none;
  cursor: crosshair;
}

[data-tool="move"] .portrait { cursor: grab }
[data-tool="move"].grouped .portrait { cursor: pointer; touch-action: auto }
.board.gripped { --glide: 0s; cursor: grabbing }

/* With the pointer passing through it, letting go of a portrait isn't also a click on it. */
.portrait.held { z-index: 1; pointer-events: none }

.vacant { position: absolute; inset: 0; display: grid; place-content: center; justify-items: center; gap: 0.6rem; padding: 1rem; text-align: center }
.vacant h2 { font-size: 1.5rem }

.portrait:is(:hover, :focus-visible, [aria-pressed="true"]) { z-index: 1 }
.portrait.dimmed { opacity: 0.3 }

.face {
  width: 100%;
  height: 100%;
  font: 600 calc(var(--face) * 0.38) / 1 var(--font-heading);
  box-shadow: 0 0 0 3px var(--card), 0 2px 9px 2px rgb(40 25 10 / 0.3);
}

/* A camp's color stays inside its members' portraits, so it can't spread under anyone else. The
   shapes differ too, for those who can't tell the colors apart. */
.first { --camp: var(--first-camp); --corner: 50% }
.second { --camp: var(--second-camp); --corner: 22% }
.divided .face { border-radius: var(--corner, 50%); background: var(--camp, var(--muted)); color: var(--muted-foreground) }
:is(.first, .second).portrait .face { color: var(--card) }
.token { flex: none; width: 0.9rem; height: 0.9rem; border-radius: var(--corner); background: var(--camp) }

.portrait[aria-pressed="true"] .face { box-shadow: 0 0 0 3px var(--card), 0 0 0 6px var(--primary) }

.name {
  position: absolute;
  top: calc(100% + 5px);
  left: 50%;
  translate: -50%;
  max-width: 9rem;
  padding: 0 0.4rem;
  overflow: hidden;
  border-radius: 0.4rem;
  background: color-mix(in srgb, var(--card) 88%, transparent);
  font: 600 0.95rem/1.35 var(--font-heading);
  text-overflow: ellipsis;
  white-space: nowrap;
}

.crowded .name { top: calc(100% + 2px); font-size: 0.78rem }

.caught {
  min-width: 1.2rem;
  padding: 0 0.25rem;
  border-radius: 1rem;
  background: var(--uneasy);
  color: #2b1a00;
  font: 700 0.72rem/1.2rem var(--font-sans);
  text-align: center;
}

.portrait .caught { position: absolute; top: -0.3rem; right: -0.4rem; box-shadow: 0 0 0 2px var(--card) }

footer { display: flex; flex-wrap: wrap; align-items: center; justify-content: space-between; gap: 0.4rem 1rem; padding: 0.5rem 1rem }
footer label { font-size: 0.85rem }

.legend { display: flex; flex: 1 1 18rem; flex-wrap: wrap; gap: 0.2rem 1.1rem; margin: 0; padding: 0; color: var(--muted-foreground); font-size: 0.8rem; list-style: none }
.legend li { display: flex; align-items: center; gap: 0.4rem; margin: 0; overflow-wrap: anywhere }
.swatch { width: 1.5rem; border-top: 3px solid var(--allies) }
.swatch.enemies { border-top: 3px dashed var(--enemies) }
.wedge { width: 1rem; height: 0.9rem; background: var(--uneasy); opacity: 0.5; clip-path: polygon(50% 0, 100% 100%, 0 100%) }

@media (max-width: 56rem) {
  .board { min-height: 25rem }
  .board.crowded { min-height: 34rem }
}

@media (max-width: 40rem) {
  .board { --face: 2.5rem }
  .name { max-width: 5.5rem; padding: 0 0.2rem; font-size: 0.8rem }
}

@media (prefers-reduced-motion: reduce) {
  .board { --glide: 0s }
}
