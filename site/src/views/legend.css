.legend { display: flex; flex-wrap: wrap; align-items: center; gap: 2px 18px; margin: 0; padding: 4px 1px; color: var(--muted-foreground); font-size: 12px; list-style: none }
li { display: flex; align-items: center; gap: 6px; margin: 0 }
.today-key { width: 2px; height: 14px; background: var(--today) }
