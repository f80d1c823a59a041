@import "stet/look";

/* Each part of the page has all its rules together: first for one column, and then for other
   windows, which win by coming later. The layout changes at just one point. A window is wide when
   it's at least 5:4 and 640 pixels across. CSS can't name that query, so each part repeats it. */

@palette { color: #f5a85c; gray: cool }

:root {
  --radius: 12px;
  --font-heading: "Iowan Old Style", "Palatino Linotype", Palatino, Georgia, serif;
  --gold: #ffd977;
  --coral: #ff9b7d;
  --soft: #aab3d2;
  --panel: rgb(255 255 255 / 0.055);
  /* These are the stops of paint/ramp.stet. */
  --ramp: linear-gradient(to right, #113752, #155468 5%, #307a7c 16%, #968278 30%, #e87c5c 45%, #fcb25c 70%, #fff4c8);
}

body {
  min-height: 100dvh;
  background: radial-gradient(120% 90% at 35% 0%, #232c52, #10152a) fixed #10152a;
  color: #f3efe6;
}

button:not(.primary, .ghost, [role="tab"]) { background: rgb(255 255 255 / 0.1); }
button:not(.primary, .ghost, [role="tab"]):hover { background: rgb(255 255 255 / 0.17); }

/* The layout */

/* On a phone everything is in one column. The pool always fits the window, and unless that would
   make it tiny, it leaves room for the gauges and the start button. */
main {
  --pool-height: max(100dvh - 250px, min(100dvh - 16px, 300px));
  display: grid;
  gap: 12px;
  max-width: 720px;
  margin: auto;
  padding: 12px 8px 24px;
  background: none;
}

.stage { position: relative; }

/* With more room, the spring is as large as the window allows, and the rest goes beside it. */
@media (min-aspect-ratio: 5/4) and (min-width: 640px) {
  main {
    --pool-height: calc(100dvh - 32px);
    grid-template: auto auto 1fr / minmax(0, calc(var(--pool-height) * 1.2)) clamp(270px, 27vw, 350px);
    gap: 14px 24px;
    justify-content: center;
    max-width: none;
    min-height: 100dvh;
    padding: 16px;
  }

  .stage {
    grid-area: 1 / 1 / 4;
    position: sticky;
    top: 16px;
    align-self: start;
    container-type: inline-size;
  }

  .report { grid-row: 2 / 4; }
}

/* The title, the toolbar and the gauges */

h1 { font-size: 1.75rem; font-weight: 600; }

main > header { display: flex; flex-wrap: wrap; gap: 8px; align-items: center; justify-content: space-between; }
.toolbar { display: flex; flex: 1 1 260px; gap: 2px; min-width: 0; }
.toolbar .spring { flex-shrink: 1; min-width: 0; margin-right: auto; padding-inline: 10px; }
.toolbar .spring span { display: flex; flex-wrap: wrap; column-gap: 8px; align-items: baseline; line-height: 1.05; white-space: nowrap; }
.toolbar .spring small { color: var(--gold); }

.gauges { display: grid; grid-template-columns: 1fr 1fr; gap: 8px; margin: 0; }
.gauges > div { padding: 9px 14px; border-radius: var(--radius); background: var(--panel); }
.gauges dt { color: var(--soft); font-size: 0.82rem; }
.gauges dd { margin: 0; font-size: 1.6rem; font-weight: 600; font-variant-numeric: tabular-nums; white-space: nowrap; }
.gauges .score { transition: background-color 0.3s; }
.gauges .score dd { color: var(--gold); }
.gauges .counting { background: rgb(255 217 119 / 0.2); }
.gauges .wake { grid-column: span 2; display: grid; grid-template-columns: 1fr auto; gap: 4px; align-items: baseline; }
.gauges .wake dd { font-size: 1.1rem; }
.gauges .splashing dt { color: var(--coral); font-weight: 600; }

.thermometer { position: relative; grid-column: 1 / -1; height: 10px; border-radius: 5px; background: var(--ramp); }

.thermometer span {
  position: absolute;
  top: -3px;
  width: 6px;
  height: 16px;
  translate: -50% 0;
  border-radius: 3px;
  background: white;
  box-shadow: 0 0 0 2px #10152a;
}

/* These shrink wherever height is scarce. That isn't the same as one column: it takes in a wide
   window that's short, or that's exactly 5:4, such as 1280 by 1024. */
@media (max-aspect-ratio: 5/4), (max-width: 639px), (max-height: 480px) {
  h1 { font-size: 1.3rem; }
  .gauges { grid-template-columns: 1.25fr 0.85fr 1.1fr; gap: 6px; }
  .gauges > div { padding: 7px 9px; }
  .gauges dt { font-size: 0.75rem; white-space: nowrap; }
  .gauges dd, .gauges .wake dd { font-size: 1.05rem; }
  .gauges .wake { grid-column: auto; grid-template-columns: 1fr; gap: 0; }
  .thermometer { height: 5px; }
  .thermometer span { height: 11px; }
}

/* The picture */

.stage > canvas, .over-pool {
  display: block;
  width: 100%;
  max-width: calc(var(--pool-height) * 1.2);
  margin-inline: auto;
  aspect-ratio: 6 / 5;
}

.stage > canvas {
  border-radius: 18px;
  background: #113752;
  box-shadow: 0 18px 50px rgb(0 0 0 / 0.4);
}

.playing-phase .stage > canvas { touch-action: none; cursor: crosshair; }

/* The start button. Its `at-` class, like the hint's and a finger's button's, is from sides.stet. */

.start {
  width: 100%;
  height: 46px;
  margin-top: 10px;
  padding-inline: 22px;
  border-radius: 23px;
  font-size: 1.05rem;
  box-shadow: 0 6px 24px rgb(0 0 0 / 0.4);
}

@media (min-aspect-ratio: 5/4) and (min-width: 640px) {
  .start { position: absolute; top: 60%; left: 50%; translate: -50% 0; width: auto; }
  .start.at-top { top: auto; bottom: 58%; }

  /* A mountain spring has to be read before it's played, so the button keeps to a corner. */
  .mountain .start { inset: auto auto 14px 14px; translate: none; }
  .mountain .start.at-top { inset: 4px auto auto 14px; }
}

/* The hint, and the legend that takes its place on the heat map */

.hint { min-height: 3.6em; margin: var(--room-for-button, 0); padding: 10px 8px 0; text-align: center; }

.legend { display: flex; flex-wrap: wrap; gap: 2px 16px; justify-content: center; padding-top: 10px; font-size: 0.85rem; }
.legend > span { display: flex; gap: 6px; align-items: center; }
.legend .ramp { width: 96px; height: 9px; border-radius: 5px; background: var(--ramp); box-shadow: 0 0 0 1px rgb(255 255 255 / 0.3); }
.legend .line { width: 20px; border-top: 2px solid white; }
.legend .dotted { border-top-style: dotted; }

.boulder-key, .snowmelt-key { display: inline-block; box-shadow: 0 0 0 1px rgb(215 235 255 / 0.5); }
.boulder-key { width: 14px; height: 14px; border-radius: 50%; background: radial-gradient(60% 45% at 50% 25%, #e3e9f8 90%, #4f5673); }
.snowmelt-key { width: 20px; height: 10px; border-radius: 2px 8px 8px 2px; background: #5f96c6; }

/* In a wide window, they lie over the picture. */
@media (min-aspect-ratio: 5/4) and (min-width: 640px) {
  .hint, .legend {
    position: absolute;
    top: 10px;
    left: 50%;
    translate: -50% 0;
    width: max-content;
    max-width: 94%;
    min-height: 0;
    padding: 6px 18px;
    border-radius: 18px;
    background: rgb(16 21 42 / 0.82);
    pointer-events: none;
  }

  .hint.at-bottom { top: auto; bottom: 10px; }

  /* On a small map the legend would cover the top seats, so it goes underneath. */
  @container (max-width: 660px) {
    .legend { position: static; translate: none; margin: 6px auto 0; }
  }

  /* A mountain spring's legend is longer. */
  @container (max-width: 800px) {
    .mountain .legend { position: static; translate: none; margin: 6px auto 0; }
  }
}

@media (max-height: 480px) {
  .hint, .legend { top: 3px; padding: 2px 12px; font-size: 0.78rem; }
}

/* The mouse's button for a soak */

.over-pool { position: absolute; inset: 0 0 auto; container-type: inline-size; pointer-events: none; }

.over-pool .soak {
  position: absolute;
  translate: -50% -50%;
  height: auto;
  min-height: 0;
  aspect-ratio: 1;
  padding: 0;
  border-radius: 50%;
  font-size: max(1.75cqw, 9px);
  line-height: 1.1;
  white-space: normal;
  text-wrap: balance;
  box-shadow: 0 0 0 2px #10152a, 0 3px 14px rgb(0 0 0 / 0.5);
  pointer-events: auto;
}

/* A finger's button for a soak */

.finger-button { position: sticky; bottom: 8px; z-index: 1; align-self: end; min-height: 46px; border-radius: 23px; }

/* In a wide window, it shares the troop's row, and keeps to the foot of the window. */
@media (min-aspect-ratio: 5/4) and (min-width: 640px) {
  .finger-button, .finger-button + .panel { grid-area: 3 / 2; }
  .finger-button { width: 100%; }
}

/* In one column, it's beside the hint, and slides up over the picture to stay in the window. It's
   narrow enough to keep to the side that the best seat isn't on, with room to spare for a
   fingertip. */
@media not ((min-aspect-ratio: 5/4) and (min-width: 640px)) {
  .finger-button, .stage:has(+ .finger-button) { grid-area: 3 / 1; }
  .finger-button { width: 104px; padding: 0 10px; line-height: 1.1; white-space: normal; }
  .finger-button.at-right { justify-self: right; }
  .finger-button.at-left { justify-self: left; }
  .stage:has(+ .finger-button.at-right) { --room-for-button: 0 108px 0 0; }
  .stage:has(+ .finger-button.at-left) { --room-for-button: 0 0 0 108px; }
}

/* The panels: the guide, the troop and the report */

.panel { align-self: start; padding: 14px; border-radius: var(--radius); background: var(--panel); }
.panel h2 { margin-bottom: 8px; font-size: 1.15rem; font-weight: 600; }
.portrait { flex: none; width: 34px; height: 34px; }

.story { display: flex; gap: 12px; align-items: center; font: italic 1.08rem/1.35 var(--font-heading); }
.story .portrait { width: 60px; height: 60px; }
.guide ol { display: grid; gap: 10px; margin: 14px 0; padding-left: 1.4em; color: #d5d9ea; }
.guide .hazard { margin-bottom: 10px; color: #d5d9ea; }
.guide b, .guide li::marker { color: var(--gold); font-weight: 600; }
.keys { color: var(--soft); font-size: 0.85rem; }

.shortcut-list { display: flex; flex-wrap: wrap; gap: 6px 16px; margin-top: 8px; }

@media (hover: none) {
  .guide .keys { display: none; }
}

.ladder { display: grid; gap: 2px; margin: 0 -6px; padding: 0; list-style: none; }
.ladder li { display: flex; gap: 10px; align-items: center; margin: 0; padding: 2px 8px; border-radius: 9px; }
.ladder .rank { color: var(--soft); font-weight: 600; }
.ladder .name { flex: 1; font-weight: 600; line-height: 1.2; }
.ladder small { display: block; color: var(--soft); font-weight: 400; }
.ladder .doing { color: var(--soft); font-size: 0.85rem; }
.ladder .holder { background: rgb(255 217 119 / 0.14); }
.ladder .holder .doing { color: var(--gold); font-weight: 600; }

.report { display: grid; gap: 10px; }
.report h2 { margin: 0; outline: none; }
.report h2 b { display: block; color: var(--gold); font: 600 3rem/1.1 var(--font-sans); }
.report h3 { margin-top: 8px; font-size: 1.05rem; font-weight: 600; }
.report .row > button { flex: 1; }
.record { padding: 2px 10px; border-radius: 12px; background: var(--gold); color: #35202a; font-weight: 600; }
.verdict { color: #d5d9ea; }

.yuzu { display: inline-flex; gap: 0.35em; padding-top: 0.15em; font-size: 26px; }
.yuzu i { position: relative; width: 1em; height: 0.9em; border-radius: 50%; box-shadow: inset 0 0 0 1.5px rgb(255 255 255 / 0.3); }
.yuzu .earned { background: radial-gradient(circle at 35% 30%, #ffe88f, #ffc41f 45%); box-shadow: none; }
.yuzu .earned::after { content: ""; position: absolute; inset: -12% 0 84% 45%; border-radius: 80% 20%; background: #4fae62; }

.timeline { display: grid; gap: 2px; margin: 0; padding: 0; list-style: none; }
.timeline li { display: grid; grid-template-columns: 28px 2.8em 1fr 3.3em; gap: 7px; align-items: center; margin: 0; }
.timeline .portrait { width: 28px; height: 28px; }
.timeline svg { width: 100%; height: 12px; border-radius: 3px; background: var(--panel); fill: var(--soft); }
.timeline .total { text-align: right; white-space: nowrap; font-variant-numeric: tabular-nums; }
.timeline .youngster { color: var(--gold); font-weight: 600; }
.timeline .youngster svg { fill: var(--gold); }

/* The chooser */

.chooser { background: #1d2545; }
.chooser header { display: flex; align-items: center; justify-content: space-between; }
.chooser [role="tabpanel"] { display: grid; gap: 12px; margin-top: 12px; padding: 0; }
.chooser form { display: flex; flex-flow: row wrap; gap: 8px; align-items: end; }
.chooser form button { align-self: end; }
.chooser label { flex: 1 1 10em; }
.chooser input { background: #10152a; }
.tiles { display: grid; grid-template-columns: repeat(3, minmax(0, 1fr)); gap: 8px; }
.tiles button { display: grid; gap: 4px; justify-items: center; height: auto; padding: 9px 2px; white-space: normal; }
.tiles [aria-current="true"] { box-shadow: inset 0 0 0 2px var(--gold); }
.tiles .yuzu { font-size: 14px; }
.tiles small { color: var(--soft); font-weight: 400; }

/* A contrast theme drops backgrounds and shadows. Marks that are made of those keep their own
   colors, and get an edge in the theme's. */
@media (forced-colors: active) {
  .yuzu i, .yuzu .earned, .thermometer, .legend .ramp, .boulder-key, .snowmelt-key {
    forced-color-adjust: none;
    box-shadow: 0 0 0 1px var(--edge, CanvasText);
  }

  .timeline svg, .timeline .youngster svg { outline: 1px solid CanvasText; fill: CanvasText; }

  /* The look gives this tile the theme's highlight, and leaves its colors unforced. */
  .tiles button[aria-current="true"] { --edge: HighlightText; background: Highlight; box-shadow: none; }
  .tiles [aria-current="true"] small { color: inherit; }
}
