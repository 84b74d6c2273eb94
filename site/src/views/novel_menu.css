.novel { flex: 0 1 auto; min-width: 0; color: var(--foreground); font: italic 600 1.1rem var(--font-heading) }
.novel span { padding-right: 0.1em; overflow: hidden; text-overflow: ellipsis; white-space: nowrap }
