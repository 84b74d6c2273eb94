.back { padding: 0.3rem 0.4rem; border-bottom: 1px solid var(--border) }
