@import "stet/look";

@palette { color: #7a3b52; gray: warm }

:root {
  --font-heading: "Iowan Old Style", "Palatino Linotype", Palatino, Georgia, "Liberation Serif", serif;
  --paper: light-dark(#f4efe6, #171412);
  --allies: light-dark(#14786f, #4cc3b5);
  --enemies: light-dark(#c0302f, #ff7b72);
  --uneasy: light-dark(#eda21c, #f0b13f);
  --first-camp: light-dark(#4655c4, #97a3ff);
  --second-camp: light-dark(#a04a9c, #e595df);
}

body { background: var(--paper) }
h1, h2, h3, p { margin: 0 }
h2, h3 { font-family: var(--font-heading) }

/* On a wide screen the desk fills the window, and only its margin scrolls. The desk grows if
   the board and the chart need more room than that. */
.app { display: flex; flex-direction: column; min-height: max(100dvh, 42rem) }

.desk {
  display: grid;
  flex: 1;
  grid-template: "page margin" minmax(min-content, 1fr) "chart margin" auto / minmax(0, 1fr) clamp(21rem, 29vw, 28rem);
  gap: 0.75rem;
  min-height: 0;
  padding: 0 1rem 1rem;
}

.desk > section { min-width: 0; border: 1px solid var(--border); border-radius: 0.8rem; background: var(--card) }
.page { display: flex; flex-direction: column; grid-area: page; overflow: clip }
.chart { grid-area: chart }
.margin { display: flex; flex-direction: column; grid-area: margin; contain: size }

.notes { position: relative; padding: 0 1.1rem; overflow-y: auto; overflow-wrap: anywhere }
.notes > section { display: grid; grid-template-columns: minmax(0, 1fr); gap: 0.55rem; padding: 1rem 0 }
.notes > section + section { border-top: 1px solid var(--border) }

/* For a button on a tinted ground, where the usual gray one would be lost. */
.outlined { flex: none; border: 1px solid var(--border); background: var(--card) }
.outlined:enabled:hover { border-color: var(--primary) }

.eyebrow { color: var(--muted-foreground); font: 600 0.72rem/1.4 var(--font-sans); letter-spacing: 0.08em; text-transform: uppercase }

@media (max-width: 56rem) {
  .app { min-height: 42rem }
  .margin { contain: none }
  .desk { grid-template: "page" "chart" "margin" / minmax(0, 1fr); padding: 0 0.5rem 0.5rem }
}
