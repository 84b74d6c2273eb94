.linchpin { display: grid; gap: 0.35rem; padding: 0.75rem 0.85rem; border-radius: 0.6rem; background: color-mix(in srgb, var(--primary) 9%, transparent) }
.try { justify-self: start; margin-top: 0.2rem }
.linchpin h3 { font-size: 1.08rem; line-height: 1.3 }

.turns { margin: 0; padding: 0; list-style: none }
.turns li { display: flex; align-items: baseline; gap: 0.6rem; margin: 0.15rem 0 }
.turns li::before { content: ""; flex: none; width: 1.1rem; border-top: 2px dotted var(--muted-foreground); translate: 0 -0.25rem }
.turns li[data-bond="allies"]::before { border-top: 3px solid var(--allies) }
.turns li[data-bond="enemies"]::before { border-top: 3px dashed var(--enemies) }
