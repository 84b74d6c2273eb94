.bar { display: flex; flex-wrap: wrap; align-items: center; gap: 0.4rem 0.5rem; padding: 0.5rem 0.75rem 0.5rem 0.5rem; border-bottom: 1px solid var(--border) }
.actions { display: flex; align-items: center; gap: 0.5rem; margin-left: auto }
.turners { display: flex }
.heading { flex: 1 1 9rem; min-width: 0 }
.eyebrow { padding-inline: 0.35rem }

/* The title reads as a heading until it's pointed at. */
.title { width: 100%; height: auto; min-height: 0; padding: 0 0.3rem; border-color: transparent; background: none; box-shadow: none; font: 600 1.3rem/1.3 var(--font-heading); text-overflow: ellipsis }
.title:enabled:hover, .title:focus { border-color: var(--input) }
.title:disabled { color: inherit; opacity: 1 }
