.help { display: grid; gap: 6px }
header { display: flex; align-items: center; justify-content: space-between }
h3 { margin: 10px 0 0; font-size: 14px }
p { margin: 0; color: var(--muted-foreground) }
