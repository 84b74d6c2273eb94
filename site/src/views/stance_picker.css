.segmented { flex: none }
button { flex: 1; white-space: nowrap }
.allies[aria-pressed="true"] { background: var(--allies); color: var(--card) }
.enemies[aria-pressed="true"] { background: var(--enemies); color: var(--card) }
