input[type=date] { width: 12rem }
.days { width: 4.5rem; text-align: end }
.project { display: flex; align-items: center; gap: 8px; overflow-wrap: anywhere; white-space: normal }
.preview { --headline-size: 1em }
.leaving { margin: 0 }
