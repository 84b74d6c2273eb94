.prompt { font: 1.02rem/1.42 var(--font-heading) }

footer { display: flex; align-items: center; margin-right: -0.45rem }
footer div { display: grid; flex: 1; justify-items: start }
footer button { flex: none }
