header { display: flex; align-items: center; gap: 0.6rem; padding: 0.5rem 1rem }
h1 { font-size: 1.2rem; white-space: nowrap }
img { flex: none }
.tools { flex: none; display: flex; margin-left: auto }

/* A phone has room for the novel's title or the page's, and only a screen reader gets both. */
@media (max-width: 46rem) {
  header { gap: 0.25rem; padding-inline: 0.6rem 0.3rem }
  h1 { position: absolute; width: 1px; height: 1px; overflow: hidden; clip-path: inset(50%) }
}
