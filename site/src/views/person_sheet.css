.name-field { font: 600 1.25rem var(--font-heading) }
.relation { display: flex; align-items: center; justify-content: space-between; gap: 0.5rem }
.relation > .link { flex: 0 1 auto; min-width: 0; text-align: start; white-space: normal }
