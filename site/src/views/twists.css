.twist { display: grid; gap: 0.3rem; padding: 0.7rem 0.85rem 0.45rem; border: 1px solid var(--border); border-inline-start: 3px solid var(--allies); border-radius: 0.6rem; transition: background 0.2s }
.twist[data-bond="enemies"] { border-inline-start: 3px dashed var(--enemies) }
.twist:hover, .twist:focus-within { background: color-mix(in srgb, var(--primary) 7%, transparent) }

h3 { font: 600 0.88rem/1.35 var(--font-sans) }
.effect { color: var(--muted-foreground); font-size: 0.85rem }
