header { display: flex; flex-wrap: wrap; align-items: center; justify-content: space-between; gap: 4px 16px }
hgroup { display: flex; flex: 1 1 16rem; flex-flow: row wrap; align-items: baseline; gap: 0 14px }
hgroup p { margin: 0; color: var(--muted-foreground) }
.actions { display: flex; align-items: center; gap: 2px }

@media print {
  .actions, hgroup p { display: none }
}
