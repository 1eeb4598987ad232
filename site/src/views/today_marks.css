.today { position: absolute; inset-block: 0; left: calc(var(--from) / var(--halves) * 100% - 2px); width: 2px; background: var(--today); pointer-events: none }

.age { display: flex; flex-wrap: wrap; align-items: center; justify-content: space-between; gap: 4px 12px }

@media print {
  .age { display: none }
}
