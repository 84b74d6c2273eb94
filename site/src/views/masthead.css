header { display: flex; align-items: center; gap: 0.6rem; padding: 0.5rem 1rem }
h1 { font-size: 1.2rem; white-space: nowrap }
.tools { display: flex; margin-left: auto }
