.bar { display: flex; flex-wrap: wrap; align-items: center; gap: 0.5rem 0.75rem; padding: 0.6rem 0.9rem; border-bottom: 1px solid var(--border) }
.turners { display: flex }
.heading { flex: 1 1 9rem; min-width: 0 }
.title { font: 600 1.3rem/1.3 var(--font-heading) }
