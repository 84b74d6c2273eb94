svg { position: absolute; inset: 0; width: 100%; height: 100%; overflow: visible }

path {
  fill: none;
  stroke-linecap: round;
  stroke-linejoin: round;
  vector-effect: non-scaling-stroke;
  pointer-events: none;
  transition: d var(--glide), stroke 0.3s, opacity 0.2s, fill-opacity 0.2s;
}

/* Triangles deepen where they overlap, but only so far, or they would hide the ties. */
.strain { opacity: 0.42 }
.triangle { fill: var(--uneasy); fill-opacity: 0.42 }
.triangle.dimmed { fill-opacity: 0 }

.tie { outline: none }
.verge, .core { stroke: transparent; pointer-events: stroke; cursor: pointer }
.core { stroke-width: 4px }

/* A core that's pointed at keeps the pointer from its verge, so it lights up in that one's stead. */
.verge, .core:hover { stroke-width: 16px }
.verge:is(:hover, .selected), .core:hover:not(.selected) { stroke: color-mix(in srgb, var(--foreground) 13%, transparent) }

.thread { stroke-width: var(--thread) }
.thread.dimmed { opacity: 0.2 }
.thread.allies { stroke: var(--allies) }
.thread.enemies { stroke: var(--enemies); stroke-dasharray: 7 7 }
