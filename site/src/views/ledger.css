.ledger { display: grid; grid-template-columns: minmax(0, 1fr); gap: 14px; padding: 12px 16px 16px; border: 1px solid var(--border); border-radius: 12px; background: var(--card); isolation: isolate }
header { display: flex; flex-wrap: wrap; align-items: center; justify-content: space-between; gap: 8px }

.project { display: flex; align-items: center; gap: 8px; width: clamp(14rem, 100vw - 50rem, 24rem) }
.title { width: 8.5rem; overflow: hidden; text-overflow: ellipsis; white-space: nowrap }
