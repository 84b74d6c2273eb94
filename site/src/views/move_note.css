/* It sits close under its note's link. The first column is an indent, which gives way on a phone. */
.move { display: grid; grid-template-columns: minmax(0, 4.7rem) max-content minmax(max-content, 1fr); gap: 0.3rem 0; align-items: center; margin-top: -0.5rem }
.move > label { display: flex; grid-column: 2; align-items: center; gap: 0.5rem; color: var(--muted-foreground); font-weight: 400 }
.move > button { justify-self: start; margin-inline-start: 0.5rem }
input { width: 3.5rem; min-height: 0; padding: 0.15rem 0.4rem; text-align: center }
p { grid-column: 1 / -1; contain: inline-size; scroll-margin: 0.5rem }
