.lane { min-height: 4.5rem; border-bottom: 1px solid var(--border) }
.lane:last-child { border-bottom: 0 }

.verdict { flex: 1; min-width: 0; padding-block: 4px; line-height: 1.35 }
.verdict p { margin: 0 }
.holdup { display: flex; flex-wrap: wrap; align-items: center; justify-content: space-between; column-gap: 8px; font-size: 13px }
.why, .prospect, .slip { color: var(--muted-foreground); font-size: 12px }
.unseen { visibility: hidden }

/* At this width it always takes two lines, so a lane keeps its height as the words change. */
.prospect { max-width: 13rem; text-wrap: balance }

/* The verdict goes under its chart, and stays in view as the weeks scroll. */
@media screen and (width < 800px) {
  .lane { grid-template-rows: 4.5rem auto }
  .lane .trail { grid-column: 1 / -1; left: 0; width: 100cqw; padding: 2px 8px 4px; border: 0 }
  .lane .name strong { white-space: normal }
}
