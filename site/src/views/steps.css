.trial { display: grid; flex: none; grid-template-columns: minmax(0, 1fr); gap: 0.35rem; padding: 0.7rem 1.1rem; border-radius: 0.75rem 0.75rem 0 0; background: color-mix(in srgb, var(--primary) 13%, transparent) }

/* A long trial scrolls, and leaves the findings their room. */
ol { max-height: max(6rem, 20dvh); margin: 0 -0.45rem; padding: 0.2rem 0.2rem 0.2rem 0.45rem; overflow-y: auto; list-style: none }

.step { display: flex; align-items: center; justify-content: space-between; gap: 0.5rem; margin: 0 }
.link { flex: 0 1 auto; min-width: 0; text-align: start; white-space: normal; overflow-wrap: anywhere }
.link[aria-current="true"] { font-weight: 600 }
.ghost { flex: none }

footer { display: flex; flex-wrap: wrap; gap: 0.5rem }

.banner { padding: 0.35rem 1rem; background: color-mix(in srgb, var(--primary) 13%, transparent); font-size: 0.82rem; text-align: center }
