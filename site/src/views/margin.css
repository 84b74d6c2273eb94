.sheet { display: flex; flex-direction: column; min-height: 0 }
.back { padding: 0.3rem 0.4rem; border-bottom: 1px solid var(--border) }
.tabs { flex: none; padding: 0.2rem 1.1rem 0 }
