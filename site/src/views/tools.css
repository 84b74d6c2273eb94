.ally[aria-pressed="true"] { background: var(--allies); color: var(--card) }
.feud[aria-pressed="true"] { background: var(--enemies); color: var(--card) }

.hint { min-height: 1.7rem; padding: 0.45rem 1rem 0; color: var(--muted-foreground); font-size: 0.82rem; text-align: center }

/* The board mustn't jump under a finger when the hint changes its number of lines. */
@media (max-width: 40rem) {
  .hint { min-height: 3rem }
}
