.person { height: 2.5rem }

.track { contain: strict; user-select: none; display: grid; grid-auto-flow: column; grid-auto-columns: minmax(0, 1fr) }

.cell { position: relative; display: flex; flex-direction: column; gap: 1px; padding-block: 3px }
.cell:nth-child(odd) { box-shadow: inset 1px 0 var(--border) }
.cell:nth-child(even) { box-shadow: inset 1px 0 var(--faint-line) }
.cell.begins { padding-left: 1px }
.cell.ends { padding-right: 1px }

.band { pointer-events: none; position: relative; flex: 1; overflow: hidden; border: solid var(--paint); border-width: 1px 0 }
.begins .band { border-left-width: 1px; border-top-left-radius: 6px; border-bottom-left-radius: 6px }
.ends .band { border-right-width: 1px; border-top-right-radius: 6px; border-bottom-right-radius: 6px }
.band.off { --paint: var(--accent); --on-paint: var(--muted-foreground); background: var(--accent) }

/* A whole number of tiles to a cell lets the hatching run on from one cell to the next. */
.level { --tile: 20%; position: absolute; inset: 0; flex-direction: column-reverse }

/* A label lies over today's line, which would strike through it on a Monday. */
.band b {
  position: absolute;
  z-index: 1;
  bottom: 0;
  left: 0;
  padding: 1px 4px 0 3px;
  border-top-right-radius: 4px;
  background: var(--paint);
  color: var(--on-paint);
  font-size: 10px;
  line-height: 11px;
}

/* Three bands leave less room for their labels. */
.crowded b { font-size: 8px; line-height: 7px }

.percent { width: 2.4rem; text-align: end; font-variant-numeric: tabular-nums }

/* The cursor shows where the focus is, in place of a ring round the whole grid. */
#grid { outline: none }
.can-paint .track { cursor: crosshair; touch-action: pan-y pinch-zoom }

.cursor::after {
  content: "";
  position: absolute;
  inset: 1px 0;
  z-index: 1;
  border: 2px solid var(--foreground);
  border-radius: 6px;
  pointer-events: none;
}

.total { min-height: 2rem; border-top: 1px solid var(--border) }
.total .lead { color: var(--muted-foreground); font-size: 12px }
.total .percent { font-weight: 700 }

/* This also tells the browser that a cell can be pressed. Without it, a touch in the first column
   is handed to the name's button beside it. */
.cell:active { background: var(--secondary) }

@media screen and (width < 800px) {
  .line.total { position: sticky; left: 0; display: block; width: 100cqw; padding-inline: 8px }
  .total .lead { display: none }
}

/* The keys keep the cursor clear of the brushes and the inspector. Under a pressed pointer, that
   much scrolling would bring another row into the stroke. */
#grid:not(:active) .cursor { scroll-margin-block: 6rem }
