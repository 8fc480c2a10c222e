@import "stet/look";

@palette { color: #d9a648; gray: warm }

:root {
  --font-heading: Georgia, "Times New Roman", serif;
  --font-size: 14px;
  --radius: 10px;
  --brass: #e6b75e;
  --cream: #fff3dc;

  /* These are for a wide window. Narrower ones have their own, under "Three widths" below. */
  --page-margin: 12px;
  --bar-gap: 8px;
  --ledger-gap: 12px;
  --ledger-padding: 16px 5px;
  --arms-padding: 14px 0;
  --hopper-gap: 2px;
}

html, body { height: 100%; overflow: hidden; background: #0e2a2e; }
canvas { position: fixed; inset: 0; width: 100%; height: 100%; touch-action: none; cursor: grab; }

/* This ring shows that the picture has the keys, and where Enter will tap. */
main:has(canvas:focus-visible)::after {
  content: "";
  position: fixed;
  inset: 0;
  width: 28px;
  height: 28px;
  margin: auto;
  border-radius: 50%;
  box-shadow: 0 0 0 2px var(--cream), 0 0 0 4px #21120f;
  pointer-events: none;
}

/* The panels float over the canvas, and the space between them lets the pointer through. The
   report has what room the two bars leave. */
main {
  position: fixed;
  inset: 0;
  display: grid;
  grid-template: minmax(0, auto) minmax(0, 1fr) max-content / minmax(0, 1fr);
  gap: var(--bar-gap);
  padding: var(--page-margin);
}

.bar { position: relative; display: flex; flex-wrap: wrap; gap: var(--bar-gap); pointer-events: none; }
header.bar { align-self: start; justify-content: space-between; }
footer.bar { grid-row: 3; justify-content: center; }
.views { display: contents; }

/* A strip is a whole row of a bar. */
.strip { display: flex; flex-flow: wrap; flex-basis: 100%; align-items: end; justify-content: center; gap: inherit; }

.panel {
  display: flex;
  flex-wrap: wrap;
  align-items: center;
  justify-content: center;
  gap: 2px;
  margin: 0;
  padding: 5px;
  border: 1px solid #d9a64866;
  border-radius: 14px;
  color: var(--cream);
  background: #21120ff0;
  box-shadow: 0 6px 20px #0008;
  pointer-events: auto;
}

.panel button { color: inherit; }
.panel button[aria-pressed="true"], .panel button[aria-expanded="true"] { color: #21120f; background: var(--brass); }

.panel.more { display: none; }

h1 { margin: 0; padding-inline: 12px 4px; font-size: 22px; font-style: italic; color: var(--brass); }

.ledger { gap: var(--ledger-gap); padding-inline: var(--ledger-padding); }
.ledger dl { display: contents; }
.ledger div { display: grid; grid-template: "sign figure" "sign label"; text-align: center; }
.ledger dt { grid-area: label; font-size: 11px; color: #cdb59a; white-space: nowrap; }
.ledger dd { grid-area: figure; margin: 0; font-weight: 600; font-variant-numeric: tabular-nums; }
.ledger div::before { grid-area: sign; margin-right: var(--ledger-gap); color: var(--brass); }
.ledger .part::before { content: "+"; }
.ledger .total + .part::before { content: "="; }
.ledger .arms { padding-inline: var(--arms-padding); border-left: 1px solid #d9a64866; }
.ledger .gaps { color: #5ff; }

.swatch { flex: none; width: 19px; aspect-ratio: 1; border-radius: 50%; background: currentColor; box-shadow: 0 0 0 1px #21120f, 0 0 0 2px #fff3; }

.hopper { column-gap: 12px; }
.hopper div { display: flex; flex-wrap: wrap; align-items: center; justify-content: center; gap: var(--hopper-gap); }
.hopper [aria-pressed="false"] .swatch { width: 9px; }

.report {
  z-index: 1;
  grid-row: 2;
  place-self: start end;
  flex-flow: column;
  align-items: stretch;
  width: min(100%, 370px);
  max-height: 100%;
}

.report.leaves-display { justify-self: start; }
.report > div { min-height: 0; overflow: auto; border: 0; }
.report table { table-layout: auto; min-width: 0; }
.report :is(th, td) { height: auto; padding: 4px; font-size: 12px; line-height: 14px; white-space: normal; vertical-align: top; }
.report :is(th, td):nth-child(3) { width: 47%; padding-inline: 8px 2px; }
.report :is(th, td):nth-child(4) { width: 34%; padding-inline: 7px 0; border-left: 1px solid #fff2; }

/* Kinds share rows, so that all seven lines fit a window 800 high however many they list. */
.report ul { display: flex; flex-wrap: wrap; gap: 0 7px; margin: 0; padding: 0; font-size: 11px; }
.report li { display: flex; align-items: center; gap: 4px; margin: 0; }
.report .swatch { width: 9px; }
.report .cut-off { color: #ffb070; }

/* The hint says how to use the tool, and the notice says why the design isn't kept or restored. */
p.hint, .notice p { padding: 3px 12px; border: 0; font-size: 13px; text-align: center; }
.notice { flex-wrap: nowrap; padding: 0; border: 0; color: #21120f; background: var(--brass); font-weight: 600; }
.notice p { margin: 0; }
.panel.notice button { flex: none; border: 2px solid var(--brass); border-radius: inherit; color: var(--cream); background: #21120f; }

.needs-gpu { position: fixed; inset: 0; width: fit-content; height: fit-content; margin: auto; padding: 20px; }

dialog h2:focus { outline: none; }

/* Three widths. A window is wide, middling or narrow, so at most one of these two blocks applies. */

/* Middling. At full size the title and the figures need about 1,025 pixels to share a row, and more
   as the counts grow. At this size each bar takes one row down to about 860 pixels. */
@media (800px < width <= 1060px) {
  :root {
    --ledger-gap: 4px;
    --ledger-padding: 10px 5px;
    --arms-padding: 8px 4px;
  }

  h1 { font-size: 16px; }
  .tools svg { display: none; }
}

/* Narrow, as a phone or a small tablet is upright. At the middling size each bar would take more
   rows here. At this size they take one down to about 720 pixels, and the six tools share a row 320
   wide. */
@media (width <= 800px) {
  :root {
    --page-margin: 6px;
    --bar-gap: 5px;
    --ledger-gap: 3px;
    --ledger-padding: 7px;
    --arms-padding: 5px;
    --hopper-gap: 1px;
  }

  h1 { font-size: 16px; }
  header.bar { justify-content: center; }
  .panel button { padding-inline: 8px; }
  .tools svg { display: none; }
  .tools button { padding-inline: clamp(3px, 2.5vw - 5px, 8px); font-size: 13px; }
  .more button { font-size: 13px; }
  .brushes button, .hopper .icon { width: 28px; min-width: 0; padding: 0; }
  .ledger { font-size: 11px; }
  .ledger button { height: 26px; min-height: 0; }
  .ledger dt { font-size: 9px; }
}

/* Folding, at any of the three widths. In these windows the bars could leave the floor less than
   half of the shorter side. A narrower one has to be taller, since its bars take more rows, and so
   does a touch screen, whose buttons are larger. */
@media (height < 560px),
  (width < 1000px) and (height < 630px),
  (width < 900px) and (height < 760px),
  (width < 1200px) and (height < 920px) and (any-pointer: coarse) {
  /* More appears, and all but the tools and the tool's panel fold away behind it. */
  .panel.more { display: flex; gap: 0; }
  main:not(.unfolded) .folds { display: none; }

  /* When they come out, the tool's panel makes way, and the camera and the speed take its row. */
  .unfolded :is(.brushes, .hopper) { display: none; }
  .views { display: flex; flex-wrap: wrap; flex-basis: 100%; justify-content: center; gap: inherit; order: -1; }

  /* Report is beside More, so the figures don't need theirs. */
  .ledger button { display: none; }

  /* The panels hug their buttons and each other, whatever room the width would give them. */
  main { gap: 2px; padding: 2px; }
  .bar { gap: 2px; }
  .panel { padding: 0; border-radius: 11px; box-shadow: none; }
  .brushes { padding-inline: 10px; }
  .hopper { gap: 1px 4px; }
  .hopper div { gap: 1px; }
  .hopper strong { font-size: 13px; }
  .ledger { padding: 2px 7px; }
  .report { padding: 3px; }
  .notice p { padding: 0 6px; font-size: 12px; line-height: 14px; }
}
