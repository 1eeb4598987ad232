.extra { margin-inline-end: auto }
.ticks { display: grid; grid-template-columns: repeat(auto-fill, minmax(8.5rem, 1fr)); gap: 6px 10px; overflow-wrap: anywhere }
small { color: var(--muted-foreground) }
