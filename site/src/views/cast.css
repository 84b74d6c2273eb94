.cast { --row-background: var(--card); font-size: 0.85rem }
.cast :global(th), .cast :global(td) { padding-inline: 0.25rem }
.link { text-align: start; white-space: normal }
.away { display: block }
