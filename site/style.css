@import "stet/look";

@palette { color: #d9a648; gray: warm }

:root {
  --font-heading: Georgia, "Times New Roman", serif;
  --font-size: 14px;
  --radius: 10px;
  --brass: #e6b75e;
  --cream: #fff3dc;
}

html, body { height: 100%; overflow: hidden; background: #0e2a2e; }
canvas { position: fixed; inset: 0; width: 100%; height: 100%; touch-action: none; cursor: grab; }

/* This ring shows that the picture has the keys, and where Enter will tap. */
main:has(canvas:focus-visible)::after {
  content: "";
  position: fixed;
  inset: 0;
  width: 28px;
  height: 28px;
  margin: auto;
  border-radius: 50%;
  box-shadow: 0 0 0 2px var(--cream), 0 0 0 4px #21120f;
  pointer-events: none;
}

/* The panels float over the canvas, and the space between them lets the pointer through. The
   report has what room the two bars leave. */
main {
  position: fixed;
  inset: 0;
  display: grid;
  grid-template: minmax(0, auto) minmax(0, 1fr) max-content / minmax(0, 1fr);
  gap: 8px;
  padding: 12px;
}

.bar { position: relative; display: flex; flex-wrap: wrap; gap: 8px; pointer-events: none; }
header.bar { align-self: start; justify-content: space-between; }
footer.bar { grid-row: 3; justify-content: center; }
.views { display: contents; }

.panel {
  display: flex;
  flex-wrap: wrap;
  align-items: center;
  justify-content: center;
  gap: 2px;
  margin: 0;
  padding: 5px;
  border: 1px solid #d9a64866;
  border-radius: 14px;
  color: var(--cream);
  background: #21120ff0;
  box-shadow: 0 6px 20px #0008;
  pointer-events: auto;
}

.panel button { color: inherit; }
.panel button[aria-pressed="true"], .panel button[aria-expanded="true"] { color: #21120f; background: var(--brass); }

.panel.more { display: none; }

h1 { margin: 0; padding-inline: 12px 4px; font-size: 22px; font-style: italic; color: var(--brass); }

.ledger { gap: 12px; padding-inline: 16px 5px; }
.ledger dl { display: contents; }
.ledger div { display: grid; grid-template: "sign figure" "sign label"; text-align: center; }
.ledger dt { grid-area: label; font-size: 11px; color: #cdb59a; white-space: nowrap; }
.ledger dd { grid-area: figure; margin: 0; font-weight: 600; font-variant-numeric: tabular-nums; }
.ledger div::before { grid-area: sign; margin-right: 12px; color: var(--brass); }
.ledger .part::before { content: "+"; }
.ledger .total + .part::before { content: "="; }
.ledger .arms { padding-left: 14px; border-left: 1px solid #d9a64866; }
.ledger .gaps { color: #5ff; }

.swatch { flex: none; width: 19px; aspect-ratio: 1; border-radius: 50%; background: currentColor; box-shadow: 0 0 0 1px #21120f, 0 0 0 2px #fff3; }

.hopper { column-gap: 12px; }
.hopper div { display: flex; flex-wrap: wrap; align-items: center; justify-content: center; gap: 2px; }
.hopper [aria-pressed="false"] .swatch { width: 9px; }

.report {
  z-index: 1;
  grid-row: 2;
  place-self: start end;
  flex-flow: column;
  align-items: stretch;
  width: min(100%, 370px);
  max-height: 100%;
}

.report.leaves-display { justify-self: start; }
.report > div { min-height: 0; overflow: auto; border: 0; }
.report table { table-layout: auto; min-width: 0; }
.report :is(th, td) { height: auto; padding: 4px; font-size: 12px; line-height: 14px; white-space: normal; vertical-align: top; }
.report :is(th, td):nth-child(3) { width: 47%; padding-inline: 8px 2px; }
.report :is(th, td):nth-child(4) { width: 34%; padding-inline: 7px 0; border-left: 1px solid #fff2; }

/* Kinds share rows, so that all seven lines fit a window 800 high however many they list. */
.report ul { display: flex; flex-wrap: wrap; gap: 0 7px; margin: 0; padding: 0; font-size: 11px; }
.report li { display: flex; align-items: center; gap: 4px; margin: 0; }
.report .swatch { width: 9px; }
.report .cut-off { color: #ffb070; }

.hint { display: flex; flex-flow: wrap; flex-basis: 100%; align-items: end; justify-content: center; gap: inherit; }
.hint p { padding: 3px 12px; border: 0; font-size: 13px; text-align: center; }
.trouble { flex-wrap: nowrap; padding: 0; border: 0; color: #21120f; background: var(--brass); font-weight: 600; }
.trouble p { margin: 0; }
.panel.trouble button { flex: none; border: 2px solid var(--brass); border-radius: inherit; color: var(--cream); background: #21120f; }

dialog h2:focus { outline: none; }

.notice { position: fixed; inset: 0; width: fit-content; height: fit-content; margin: auto; padding: 20px; }

@media (max-width: 1060px) {
  h1 { font-size: 16px; }
  .tools svg { display: none; }
  .ledger { gap: 4px; padding-left: 10px; }
  .ledger div::before { margin-right: 4px; }
  .ledger .arms { padding-inline: 8px 4px; }
}

@media (max-width: 800px) {
  main { gap: 5px; padding: 6px; }
  .bar { gap: 5px; }
  header.bar { justify-content: center; }
  .panel button { padding-inline: 8px; }
  .tools button { padding-inline: clamp(3px, 2.5vw - 5px, 8px); font-size: 13px; }
  .more button { font-size: 13px; }
  .hopper div { gap: 1px; }
  .brushes button, .hopper .icon { width: 28px; min-width: 0; padding: 0; }
  .ledger { gap: 3px; padding-inline: 7px; font-size: 11px; }
  .ledger button { height: 26px; min-height: 0; }
  .ledger dt { font-size: 9px; }
  .ledger div::before { margin-right: 3px; }
  .ledger .arms { padding-inline: 5px; }
}

/* In these windows the bars could leave the floor less than half of the shorter side. So all but
   the tools and the tool's panel fold away behind More, and the panels hug their buttons. */
@media (height < 560px),
  (width < 1000px) and (height < 630px),
  (width < 900px) and (height < 760px),
  (width < 1200px) and (height < 920px) and (any-pointer: coarse) {
  main { gap: 2px; padding: 2px; }
  .bar { gap: 2px; }
  .panel { padding: 0; border-radius: 11px; box-shadow: none; }
  .panel.more { display: flex; gap: 0; }
  .views { display: flex; flex-wrap: wrap; flex-basis: 100%; justify-content: center; gap: inherit; order: -1; }
  .brushes { padding-inline: 10px; }
  .hopper { gap: 1px 4px; }
  .hopper div { gap: 1px; }
  .hopper strong { font-size: 13px; }
  .ledger { padding: 2px 7px; }
  .report { padding: 3px; }
  .trouble p { padding: 0 6px; font-size: 12px; line-height: 14px; }
  main:not(.unfolded) .folds, .unfolded :is(.brushes, .hopper), .ledger button { display: none; }
}
