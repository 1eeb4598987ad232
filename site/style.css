@import "stet/look";

@palette { color: #3d4fd6; gray: neutral; buttons: ink }

:root {
  --font-size: 14px;
  --desk: light-dark(#f3f4f8, #0e0f13);
  --faint-line: color-mix(in oklab, var(--border) 40%, transparent);
  --today: light-dark(#d1242f, #ff7b72);

  /* Time that isn't any one project's is drawn in this color. */
  --paint: light-dark(#4a5578, #a3adcf);
  --on-paint: #10131f;
}

/* Each of these is light enough to carry dark text, in light mode and in dark. */
.paint-blue { --paint: #5b9bf8 }
.paint-orange { --paint: #f5904a }
.paint-green { --paint: #3dbb85 }
.paint-violet { --paint: #ab87f5 }
.paint-pink { --paint: #f27bb0 }
.paint-teal { --paint: #2fbccf }
.paint-gold { --paint: #d9b026 }
.paint-brown { --paint: #b98d70 }
.paint-slate { --paint: #8b9bb4 }

html, body { background: var(--desk); print-color-adjust: exact }
main { display: grid; grid-template-columns: minmax(0, 1fr); gap: 12px; max-width: 110rem; margin: auto; padding: 12px 20px 40px }
h1 { margin: 0; font-size: 20px; letter-spacing: -0.02em }
h2 { margin: 0; font-size: 14px; color: var(--foreground) }
dialog h2 { font-size: 17px }
dialog:has(.carry-week) { width: 50rem }

/* The board is a stack of lines that share one time axis, between a lead and a trail. */
.board {
  --lead: 12rem;
  --trail: 16.5rem;
  --least-cell: 26px;
  overflow: clip;
  border: 1px solid var(--border);
  border-radius: 12px;
  background: var(--card);
  box-shadow: 0 1px 3px #0000000d;
}

.scroller { container-type: inline-size; isolation: isolate; overflow-x: auto; scroll-padding-inline: var(--lead) var(--trail) }
.lines { min-width: calc(var(--lead) + var(--trail) + var(--halves) * var(--least-cell)) }
.line { display: grid; grid-template-columns: var(--lead) minmax(0, 1fr) var(--trail) }

.lead, .trail { position: sticky; z-index: 2; display: flex; align-items: center; gap: 8px; min-width: 0; padding-inline: 12px; background: var(--card) }
.lead { left: 0 }
.trail { right: 0; border-left: 1px solid var(--border) }

.heading { height: 2rem; border-block: 1px solid var(--border); color: var(--muted-foreground); font-size: 12px }
.heading, .heading > * { background: var(--muted) }
.heading .lead { justify-content: space-between; padding-right: 4px }

.axis { display: grid; grid-auto-flow: column; grid-auto-columns: minmax(0, 1fr) }
.axis span { align-content: center; overflow: hidden; padding-left: 6px; box-shadow: inset 1px 0 var(--border); white-space: nowrap }

.name { display: flex; align-items: center; justify-content: start; gap: 8px; min-width: 0; width: 100%; text-align: start }
.name-words { display: grid; min-width: 0; line-height: 1.2 }
.name strong, .name small { overflow: hidden; text-overflow: ellipsis; white-space: nowrap }
.name strong { font-weight: 600 }
.name small { color: var(--muted-foreground); font-size: 11px }
.name > svg { position: absolute; right: 4px; color: var(--muted-foreground); font-size: 12px; opacity: 0 }
.name:is(:hover, :focus-visible) > svg { opacity: 1 }
.name:hover strong { color: var(--primary-text) }

.nothing-yet { position: sticky; left: 0; width: 100cqw; margin: 0; padding: 36px 16px; color: var(--muted-foreground); text-align: center }

.meter { flex: 1; height: 10px; border-radius: 3px; outline: 1px solid var(--border) }

/* In their usual corner, toasts would cover the finish dates. */
.toasts { --toasts-inset: auto auto 4rem 1rem }

/* On a narrow screen the trail gives up its column, so that the weeks have room. */
@media screen and (width < 800px) {
  main { padding-inline: 8px }
  .board { --lead: 6.75rem; --trail: 0px; --least-cell: 30px }
  .lead { gap: 0; padding-inline: 8px 4px }
  .name { font-size: 13px }
  .line:not(.lane) .trail, .name > :not(.name-words) { display: none }
}

@media print {
  .board { --lead: 9rem; --trail: 13rem; --least-cell: 0px }

  /* The weeks shrink to fit the paper, so their dates may not all fit. Only CSS knows the paper's
     width, so it's here that a week is given either a whole date's room, or none. A week is dated if
     it's the first of a step, and its date would end within the axis. With weeks of 20px, a step is
     three weeks, and weeks 0, 3, 6 and so on are dated. */
  .axis { container-type: inline-size }

  .axis span {
    --date-width: 46px;
    --axis-width: 100cqw;
    --week-width: calc(var(--axis-width) / var(--weeks));
    --left-edge: calc(var(--week) * var(--week-width));

    /* A step is the fewest whole weeks that hold a date. */
    --step: round(up, var(--date-width), var(--week-width));

    /* This is half a week in a step's first week, and over a week in any other. It's measured to the
       week's middle, since a rounding error could put its edge in the step before. */
    --into-step: mod(var(--left-edge) + var(--week-width) / 2, var(--step));

    /* There's no `if` for lengths, so each condition is rounded to a whole number of dates. That's
       at least one date if it holds, and none or fewer if it doesn't. */
    --room-if-first: round(up, var(--week-width) - var(--into-step), var(--date-width));
    --room-if-fits: round(down, var(--axis-width) - var(--left-edge), var(--date-width));
    --room: clamp(0px, min(var(--room-if-first), var(--room-if-fits)), var(--date-width));

    container-type: inline-size;
    width: var(--room);
    padding-left: min(2px, var(--room));
  }

  /* A date that has no room is removed, and not just clipped. */
  @container (width < 1px) {
    .axis time { display: none }
  }
}
