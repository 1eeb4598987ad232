.chart {
  --half: calc(100% / var(--halves));
  position: relative;
  background: linear-gradient(90deg, var(--border) 1px, transparent 0) 0 0 / calc(2 * var(--half)) 100%;
}

.chart > svg { position: absolute; top: 9px; width: 100%; height: calc(100% - 33px); overflow: visible }
polygon { fill: var(--paint); opacity: 0.16 }
polygon.holdup { opacity: 0.45 }
polyline { fill: none; stroke: var(--paint); stroke-width: 2; stroke-linecap: round; stroke-linejoin: round; vector-effect: non-scaling-stroke }

.stage, .flag, .target { position: absolute; left: calc(var(--from) * var(--half)) }

.stage { container-type: inline-size; bottom: 5px; width: calc((var(--to) - var(--from)) * var(--half)) }

.stage > span {
  display: flex;
  align-items: center;
  justify-content: center;
  gap: 3px;
  height: 17px;
  margin-inline: 1px;
  overflow: hidden;
  border-radius: 4px;
  background: color-mix(in oklab, var(--paint) 18%, var(--card));
  font-size: 11px;
}

.stage.holdup > span { background: var(--paint); color: var(--on-paint); font-weight: 700 }

/* A stage that's too narrow for its name shows the first letter. */
@container (width < 54px) {
  .word { font-size: 0 }
  .word::first-letter { font-size: 11px }
}

.flag {
  z-index: 1;
  bottom: 17px;
  left: min(var(--from) * var(--half) - 11px, 100% - 23px);
  display: grid;
  place-items: center;
  width: 22px;
  height: 22px;
  border-radius: 50%;
  outline: 2px solid var(--card);
  background: var(--foreground);
  color: var(--card);
  font-size: 12px;
}

.flag.former { z-index: 0; outline: 0; border: 1.5px dashed var(--muted-foreground); background: none }

@media (prefers-reduced-motion: no-preference) {
  .flag { transition: left 150ms ease-out }
}

.target { inset-block: 5px 23px; margin-left: -1px; border-left: 1px dashed var(--muted-foreground) }
.target span { position: absolute; right: 3px; padding-inline: 3px; border-radius: 3px; background: var(--card); color: var(--muted-foreground); font-size: 11px; white-space: nowrap }

@media screen {
  .target.label-right-on-screen span { right: auto; left: 3px }
}

@media print {
  .target.label-right-in-print span { right: auto; left: 3px }
}
