.help { width: min(48rem, 100vw - 2rem); max-width: none }
header { display: flex; align-items: center; justify-content: space-between; margin-bottom: 0.75rem }
h2 { font-size: 1.4rem }
h3 { font-size: 1.05rem }
.columns { --gap: 2rem; --column-width: 14rem; align-items: start }
.stack { --gap: 0.7rem }
