@import "stet/look";
@palette { color: #e2a64b; gray: cool; }

:root {
  --font-size: 14px;
  --font-heading: "Iowan Old Style", Palatino, Georgia, serif;
  --ink: #0d1e24;
  --water: #3fa7b5;
  --marked: #ff9a45;
  --young: #95edce;
  --growing: #ceac50;
  --silver: #e4ecf9;
}

/* The map takes whatever room the bar and the panel leave. */
.page {
  position: fixed;
  inset: 0;
  display: grid;
  grid-template: "bar bar" auto "map panel" minmax(0, 1fr) / minmax(0, 1fr) 330px;
  background: var(--ink);
}

.bar { grid-area: bar; display: flex; flex-wrap: wrap; align-items: center; gap: 6px 16px; padding: 8px 16px; }
.bar hgroup { margin-inline-end: auto; }
.bar h1 { margin: 0; font-size: 22px; line-height: 1.1; }
.bar p { margin: 0; font-size: 12px; }

.map { grid-area: map; position: relative; overflow: clip; background: #3d5730; }
.map canvas { position: absolute; inset: 0; width: 100%; height: 100%; touch-action: none; }
.no-gpu { position: absolute; inset: 0 0 auto; padding: 8px 16px; background: var(--ink); }

.panel { grid-area: panel; overflow-y: auto; padding: 0 16px 12px; }
.panel section { display: grid; gap: 7px; padding: 11px 0; border-top: 1px solid #ffffff1c; }
.panel header { display: flex; justify-content: space-between; align-items: baseline; }
.panel h2 { margin: 0; font-size: 17px; }
.panel dialog h2 { margin-bottom: 12px; }
.panel p { margin: 0; font-size: 13px; line-height: 1.4; font-variant-numeric: tabular-nums; }

/* The notices stay by the map while the panel scrolls, and the focus stops short of them. */
.notices { position: sticky; top: 0; z-index: 1; grid-column: 1 / -1; margin-inline: -16px; }
.panel .notices p { padding: 2px 16px; font-size: 12px; }
.orange-key { color: #2b1400; background: var(--marked); }
.not-kept { color: white; background: #a32b22; }
.panel:has(.notices p) { scroll-padding-top: 40px; }
.panel:has(.notices p + p) { scroll-padding-top: 80px; }

.chart { width: 100%; font-size: 10px; }
.chart text { fill: #b3c4c9; }

dialog.records { width: 900px; }
dialog.records .group { white-space: pre-wrap; overflow-wrap: anywhere; }
dialog.about { width: 620px; }

/* The messages hang below the bar, however many lines that takes. */
.toasts { --toasts-inset: calc(var(--map-top) + 12px) auto auto 16px; }

@media (max-width: 760px) {
  .page { grid-template: "bar" auto "map" minmax(0, min(80vw, 45vh)) "panel" minmax(40px, 1fr) / minmax(0, 1fr); }
  .bar { gap: 6px 8px; }
}

/* A phone held sideways has no height to share. Its bar is tighter, so that the controls fit on one
   line, and its panel gives way before the map gets too narrow for the labels. */
@media (540px <= width <= 760px) and (height < 600px) and (orientation: landscape) {
  .page { grid-template: "bar bar" auto "map panel" minmax(0, 1fr) / minmax(320px, 1fr) minmax(0, 330px); }
  .bar { padding: 4px 8px; }
  .bar button:not([aria-label]) { padding-inline: 5px; }
}

/* An upright tablet has the panel below too, in two columns. 72vw is the wetland's own shape. */
@media (width > 760px) and (orientation: portrait) {
  .page { grid-template: "bar" auto "map" min(72vw, 60vh) "panel" minmax(0, 1fr) / minmax(0, 1fr); }
  .panel { display: grid; grid-template-columns: 1fr 1fr; column-gap: 32px; align-content: start; align-items: start; }
}
