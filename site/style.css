@import "stet/look";

@palette { color: #a63d28; gray: warm }

:root {
  --radius: 6px;
  --font-size: 14px;
  --font-heading: "Iowan Old Style", Palatino, Georgia, serif;
  --paper: #f8f2e4;
  --ink: #2b2a33;
}

html, body { margin: 0; height: 100%; overflow: hidden; background: #1b3a4c; }
main { position: fixed; inset: 0; overflow: clip; color: var(--ink); }
canvas { position: absolute; inset: 0; width: 100%; height: 100%; touch-action: none; outline-offset: -3px; }

.panel { padding: 12px 14px; border-radius: 8px; background: var(--paper); box-shadow: 0 2px 10px #10182850; }

/* The panels stack up in the empty sky, and the space between them still belongs to the canvas. */
.desk { position: absolute; inset: 14px auto 72px 14px; width: 310px; display: flex; flex-direction: column; gap: 10px; pointer-events: none; }
.desk > * { pointer-events: auto; }

.ledger h1 { margin: 0 0 8px; font-size: 20px; line-height: 1.2; }
.ledger dl { display: flex; justify-content: space-between; margin: 0; }
.ledger dt { font-size: 11px; letter-spacing: 0.06em; text-transform: uppercase; color: var(--muted-foreground); }
.ledger dd { margin: 0; font-size: 18px; font-weight: 600; font-variant-numeric: tabular-nums; }

.rate { display: flex; justify-content: space-between; align-items: center; gap: 8px; margin-top: 2px; }
.rate p { margin: 0; font-size: 13px; }
.rate b { font-size: 18px; font-weight: 600; font-variant-numeric: tabular-nums; }

.goal { margin-top: 8px; padding-top: 8px; border-top: 1px solid #2b2a3326; }
.goal h2 { margin: 0; font-size: 14px; color: var(--primary-text); }
.goal p { margin: 2px 0 0; font-size: 13px; line-height: 1.35; }

.notice { margin: 8px 0 0; padding: 6px 9px; border-radius: 4px; background: var(--ink); color: var(--paper); font-size: 13px; line-height: 1.35; }
.notice.trouble { background: var(--primary); }

.toolbar { position: absolute; bottom: 14px; left: 14px; display: flex; gap: 8px; padding: 6px; }

.over-ledge { cursor: crosshair; }
.toasts { --toasts-inset: auto 14px 64px auto; }

/* Labels let the pointer through, so that a line can be drawn from under one. */
.labels { position: absolute; inset: 0; pointer-events: none; user-select: none; font-size: 13px; }
.labels.distant { font-size: 10px; }
.labels.distant .weights:not(.filling) { display: none; }
.pin { position: absolute; left: var(--x); width: max-content; translate: -50% -50%; }
/* Where the view can move no further, a line's price still stays in the window and over the panels. */
.pin:has(.verdict) { z-index: 1; translate: clamp(4px - var(--x), -50%, 100vw - 4px - var(--x) - 100%) -50%; }
.name, .landing, .verdict { padding: 1px 7px; border-radius: 4px; background: var(--paper); color: var(--ink); box-shadow: 0 1px 4px #10182860; }
.name, .landing { display: flex; align-items: center; gap: 4px; font: 600 1em/1.35 var(--font-heading); }
.landing:not(:focus) { opacity: 0; }
.name .hungry { width: 0.9em; height: 0.9em; color: #e08a2c; }
.name .order { padding: 0 4px; border-radius: 3px; background: var(--primary); color: white; font: 600 0.85em/1.35 var(--font-sans); }
.name .order.rest { background: #d9d3c4; color: var(--ink); }
.name.cut-off { background: #2b2a33c0; color: var(--paper); }
.verdict { padding: 4px 9px; font-weight: 600; }
.verdict.refused { background: var(--primary); color: white; }
.weights { padding: 1px 5px; border-radius: 8px; background: #1d2030b8; color: white; font-size: 0.85em; font-variant-numeric: tabular-nums; }
.filling { background: #166fa3; }
.stalled { pointer-events: auto; touch-action: none; box-shadow: 0 0 0 2px white; }

.inspector { display: flex; flex-direction: column; gap: 8px; min-height: 0; overflow-y: auto; }
.inspector > * { flex: none; }
.inspector header { display: flex; justify-content: space-between; align-items: center; }
.inspector h2 { margin: 0; font-size: 16px; }
.inspector p { margin: 0; }
.inspector > button { align-self: start; }

/* There's room for the longest report, so that the buttons under it hold still. */
.report { min-height: 4.2em; line-height: 1.4; }
.orders { display: flex; }
.orders button { flex: 1; }
.choices { display: grid; gap: 4px; }
.choices button { justify-content: start; }

.scales { position: relative; display: grid; gap: 3px; font-size: 13px; font-variant-numeric: tabular-nums; }
.scales .limit { position: absolute; top: 0; right: 0; }
.bar { display: flex; height: 12px; overflow: hidden; border-right: 2px solid var(--ink); background: #2b2a3314; }
.bar span { flex: none; transition: width 0.3s; }
.bar .stone { background: #6a70b0; }
.bar .water { background: #3cb9f2; }
.bar .rising { background: #b87a3c; }
.bar .friction { background: var(--ink); }

.chart { display: grid; gap: 4px; margin: 0; font-size: 13px; font-variant-numeric: tabular-nums; }
.chart figcaption { display: flex; justify-content: space-between; margin: 0; color: var(--ink); font-size: 13px; font-weight: 600; }
.chart figcaption span { font-weight: 400; }
.bars { display: flex; align-items: end; height: 56px; border-bottom: 1px solid var(--ink); background: #2b2a330a; }
.bars span { border-right: 1px solid var(--paper); background: #6a70b0; }
/* The labels are under the first and last bars. If those are too close, they read as a range. */
.minutes { display: flex; gap: 3px; min-width: max-content; font-size: 11px; line-height: 1.2; }
.minutes span + span { display: flex; flex: 1; align-items: center; gap: 3px; }
.minutes span + span::before { content: ""; flex: 1; width: 5px; border-top: 1px solid; opacity: 0.5; }
.chart ul { columns: 7em; margin: 0; padding: 0; list-style: none; }

#returns h3 { margin: 0; font: 600 13px var(--font-sans); }
#returns table { font-size: 13px; }
#returns :is(th, td) { height: auto; min-width: 0; padding: 5px 4px; background: var(--paper); }
#returns tbody tr:hover > * { background: #2b2a3314; }
#returns > .muted { font-size: 12px; }
#returns .row-link { color: var(--primary-text); text-align: start; text-decoration: underline; white-space: normal; }

.help { width: 34rem; background: var(--paper); }
.help h2 { outline: none; }
.help p { margin: 0.6em 0; }

/* On an upright phone the sky is above the mountain and the sea is below, so the panels go there. */
@media (max-width: 700px) and (orientation: portrait) {
  .desk { inset: 8px 8px 62px; width: auto; justify-content: space-between; }
  .inspector { max-height: 30dvh; }
  /* A shadow hints at the switches that are out of sight, and is covered at the end of the scroll. */
  #inspector { background: linear-gradient(transparent, var(--paper) 40%) bottom / 100% 40px no-repeat local, linear-gradient(transparent, #2b2a3350) bottom / 100% 18px no-repeat var(--paper); }
  #returns { max-height: 55dvh; }
  .desk:has(#returns) .goal { display: none; }
  .toolbar { bottom: 8px; left: 8px; gap: 4px; max-width: calc(100% - 16px); }
  .toolbar > * { flex: none; }
  .toolbar > .buy { flex: 0 1 auto; padding-block: 0; white-space: normal; line-height: 1; }
  .new-game { padding-inline: 8px; }
  .new-game span { display: none; }
  .zoomable-buttons { display: none; }
}

/* Buttons are taller on a touch screen, and so is the toolbar. */
@media (max-width: 700px) and (orientation: portrait) and (pointer: coarse) {
  .desk { bottom: 76px; }
}

/* In a low window, the inspector takes the goal's place, and the returns stand beside it. */
@media (max-height: 620px) and (orientation: landscape) {
  .desk { width: 270px; }
  .ledger h1, .desk:has(.inspector) .goal { display: none; }
  #returns { position: absolute; inset: 0 auto 0 280px; width: min(310px, 100vw - 302px); }
}
