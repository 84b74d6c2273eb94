h2 { font-size: 1.25rem; line-height: 1.25 }
h3 { font-size: 1rem }

.groups { display: grid; grid-template-columns: repeat(auto-fit, minmax(9rem, 1fr)); gap: 0.5rem }
.groups:empty { display: none }

.group { --tone: var(--muted-foreground); padding: 0.5rem 0.7rem; border-radius: 0.5rem; background: color-mix(in srgb, var(--tone) 10%, transparent) }
.group.first { --tone: var(--first-camp) }
.group.second { --tone: var(--second-camp) }
.first h3, .second h3 { color: var(--tone) }
