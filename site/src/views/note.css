.note { display: flex; flex-wrap: wrap; align-items: center; gap: 0 0.5rem; min-height: 1.9rem }
strong { min-width: 4.2rem }
.end { margin-left: auto }
