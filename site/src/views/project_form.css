.needs { display: grid; grid-template-columns: repeat(3, minmax(0, 1fr)); gap: 10px }

.colors { display: flex; flex-wrap: wrap; gap: 8px }
.colors input { appearance: none; width: 24px; height: 24px; border: 0; border-radius: 50%; background: var(--paint) }
.colors input:checked { box-shadow: 0 0 0 2px var(--popover), 0 0 0 4px var(--paint) }
