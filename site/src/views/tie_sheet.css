h2 { font-size: 1.3rem }

[data-bond="allies"] { --tone: var(--allies) }
[data-bond="enemies"] { --tone: var(--enemies) }

.course { display: flex; align-items: center; gap: 1px; height: 1.6rem }
.course span { flex: 1; height: 0.7rem; border-radius: 2px; background: var(--tone, var(--border)) }
.course .open { height: 1.5rem }

.noted { color: var(--tone, var(--muted-foreground)) }
.on-trial { display: block; font-weight: 400; line-height: 1 }
