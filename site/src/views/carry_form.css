input[type=date] { width: 12rem }
.days { width: 4.5rem; text-align: end }
.project { display: flex; align-items: center; gap: 8px; overflow-wrap: anywhere; white-space: normal }
.preview { --headline-size: 1em }
.old-launches { display: grid; gap: 6px }
.old-launch, .still-painted { overflow-wrap: anywhere }
.old-launch > span { margin-inline-start: 4px; white-space: nowrap }
.leaving, .still-painted { margin: 0 }
