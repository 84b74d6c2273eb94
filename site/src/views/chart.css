header { display: flex; flex-wrap: wrap; align-items: baseline; justify-content: space-between; gap: 0.2rem 1rem; padding: 0.7rem 1rem 0.3rem }
h2 { font-size: 1.05rem }

.key { display: flex; flex-wrap: wrap; gap: 0.2rem 1rem; margin: 0; padding: 0; color: var(--muted-foreground); font-size: 0.8rem; list-style: none }
.key li { display: flex; align-items: center; gap: 0.35rem; margin: 0 }
.chip { width: 0.7rem; height: 0.7rem; border-radius: 2px }

.torn { background: var(--uneasy) }
.three-way { background: var(--enemies) }

.mark { width: 0.9rem; height: 0.45rem; border-radius: 1rem }
.mark.divided { background: linear-gradient(90deg, var(--first-camp) 44%, transparent 0 56%, var(--second-camp) 0) }
.mark.tangled { width: 0.45rem; margin-inline: 0.225rem; border-radius: 1px; background: var(--muted-foreground); rotate: 45deg }

.scroller { display: flex; gap: 0.25rem; padding: 0.2rem 0.75rem 0.6rem; overflow-x: auto }
.plot { display: grid; flex: 1; grid-auto-columns: minmax(1.55rem, 1fr) }
.more { flex: none; align-self: end }

.column { position: relative; display: flex; flex-direction: column; align-items: stretch; grid-row: 1; gap: 0; min-width: 0; padding: 1.3rem 0 0.35rem; border-radius: 0.5rem }
.column:hover { background: color-mix(in srgb, var(--primary) 6%, transparent) }
.column[aria-current="true"] { background: color-mix(in srgb, var(--primary) 13%, transparent) }

.well { position: relative; display: flex; flex-direction: column; align-items: center; justify-content: end; height: clamp(3.5rem, 10vh, 6rem); border-bottom: 1px solid var(--border) }
.bar { flex: none; width: min(62%, 2.4rem); transition: height 0.35s }
.as-written, .dash { width: 1rem; border-top: 2px dotted var(--foreground) }
.as-written { position: absolute; width: min(90%, 3.4rem) }
.count { flex: none; font-size: 0.78rem; font-weight: 700 }

.foot { display: flex; flex-direction: column; align-items: center; gap: 0.15rem; padding-top: 0.2rem; color: var(--muted-foreground); font-size: 0.78rem }
.column[aria-current="true"] .foot { color: var(--foreground); font-weight: 700 }

.slack {
  display: flex;
  flex-direction: column;
  justify-content: center;
  grid-row: 1;
  margin: 0.6rem 2px 2.5rem;
  border-radius: 0.4rem;
  background: repeating-linear-gradient(135deg, var(--muted) 0 6px, transparent 0 12px);
  color: var(--muted-foreground);
  font-size: 0.78rem;
  text-align: center;
}

.slack p { display: contents }
.slack strong, .stalled strong { font: italic 600 1rem var(--font-heading) }

/* A stalled stretch may have bars, so its label goes above them. */
.plot:has(.stalled) { padding-top: 1.3rem }

.stalled {
  display: flex;
  align-items: start;
  justify-content: center;
  grid-row: 1;
  margin: -1.3rem 1px 2.3rem;
  border: 1px solid color-mix(in srgb, var(--enemies) 45%, transparent);
  border-bottom: 0;
  border-radius: 0.4rem 0.4rem 0 0;
  background: color-mix(in srgb, var(--enemies) 6%, transparent);
  font-size: 0.78rem;
  contain: inline-size;
}

/* The label stays in sight while a long stretch scrolls past, and a short one has only its name. */
.stalled p { position: sticky; inset-inline: 0; display: flex; flex-wrap: wrap; align-items: baseline; justify-content: center; column-gap: 0.4rem; height: 1.3rem; padding-inline: 0.2rem; overflow: hidden; line-height: 1.3rem }
.stalled strong { color: var(--enemies); line-height: inherit }
