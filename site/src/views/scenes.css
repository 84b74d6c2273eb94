.scene { display: grid; gap: 0.3rem; padding: 0.7rem 0.85rem 0.35rem; border: 1px solid var(--border); border-radius: 0.6rem; transition: background 0.2s }
.scene:hover, .scene:focus-within { background: color-mix(in srgb, var(--uneasy) 11%, transparent) }

h3 { font: 600 0.88rem/1.35 var(--font-sans) }
