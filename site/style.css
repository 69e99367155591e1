@import "stet/look";

@palette { color: #e9b872; gray: warm }

:root {
  --font-heading: "Iowan Old Style", "Palatino Linotype", Palatino, Georgia, serif;
  --night: #17111c;
  --panel: #201826;
  --raised: #2c2233;
  --line: #45384e;
  --brass: #e9b872;
  --faint: #b9acc0;
}

body, .studio { background: var(--night) }

button:not(.primary, .ghost, [role="tab"]) { background: var(--raised) }
button:not(.primary, :disabled, [role="tab"]):hover { background: var(--line) }

.studio button[aria-pressed="true"] {
  background: #4a3a35;
  box-shadow: inset 0 0 0 1px var(--brass);
  color: #ffe3b8;
}

.segmented { background: var(--raised) }
input[type="range"] { accent-color: var(--brass); min-width: 0 }

h2 { font: 1.2rem var(--font-heading); color: #fff3e0; letter-spacing: 0 }
h2 small, .note { font: 0.8rem/1.4 var(--font-sans); color: var(--faint) }
.note.taken-up { color: var(--brass) }

/* These match the dyes in rules/outfit.stet. */
.dye-scarlet { --dye: #e8323f }
.dye-marigold { --dye: #f9ab2b }
.dye-jade { --dye: #1fb5a3 }
.dye-cornflower { --dye: #5586ee }
.dye-orchid { --dye: #b765dd }
.dye-ivory { --dye: #f7efe0 }

.swatch { flex: none; width: 1.1rem; height: 1.1rem; border-radius: 50%; background: var(--dye) }

.piece { overflow: visible }

.piece polygon {
  fill: color-mix(in srgb, currentColor 30%, transparent);
  stroke: currentColor;
  stroke-linejoin: round;
  vector-effect: non-scaling-stroke;
}

/* The theater: the stage, and what's round it. */

.theater {
  display: flex;
  flex-direction: column;
  height: max(100dvh - 3.2rem, 34rem);
  min-width: 0;
  background: radial-gradient(ellipse 75% 60% at 50% 48%, #35243d, var(--night));
}

.theater > header {
  display: flex;
  flex-wrap: wrap;
  gap: 0.5rem 1rem;
  align-items: center;
  justify-content: space-between;
  padding: 1.1rem 1.5rem 0;
}

h1 { font-size: 2rem; font-style: italic; font-weight: 400; color: #fff3e0 }
hgroup p { color: var(--faint) }

.stage { position: relative; flex: 1; min-height: 0 }

.stage canvas {
  position: absolute;
  width: 100%;
  height: 100%;
  cursor: grab;
  touch-action: pan-y;
  user-select: none;
  mask-image: linear-gradient(to top, transparent, black 5%);
}

.stage canvas.held { cursor: grabbing }

.speed { position: absolute; inset: 0.4rem auto auto 1.5rem; pointer-events: none }
.speed span { color: #fff3e0; font-variant-numeric: tabular-nums }
.legend { position: absolute; inset: auto 1rem 0.2rem; text-align: center; pointer-events: none }

.captions { display: grid; grid-auto-flow: column; grid-auto-columns: 1fr; place-items: end center }
.caption { container-type: inline-size; width: min(19rem, 88%); padding-top: 0.4rem; text-align: center }
.caption h2 { display: grid; font-size: 1.45rem; overflow-wrap: anywhere; text-wrap: wrap }
.caption em { color: color-mix(in srgb, var(--dye) 60%, white) }
.caption dl { display: grid; grid-template-columns: repeat(3, 1fr); gap: 0 }
.caption dl div { display: block }
.caption dt { color: var(--faint); font-size: 0.75rem; font-weight: 400 }
.caption dd { margin: 0; font-variant-numeric: tabular-nums }

/* An unseen copy of the heading holds room for the longest manner, or the page would jump whenever
   a change of manner made it wrap. */
.caption h2 > span { grid-area: 1 / 1 }
.caption .room { visibility: hidden }
.caption .room::before { content: attr(data-name) " " }
.caption .room::after { content: attr(data-manner); font-style: italic }
.caption em, .caption .room::after { display: inline-block }

/* Even a costume's name leaves no room for the manner here. */
@container (width < 18rem) {
  .caption em, .caption .room::after { display: block }
}

/* The whole bar is what the pattern allows. The widest flare and the present one lie on it. */
.gauge { display: grid; justify-items: center; margin: 0.4rem 0; border-radius: 3px; background: var(--line) }
.gauge div { grid-area: 1 / 1; height: 5px; border-radius: 3px; background: var(--dye) }
.gauge div:first-child { opacity: 0.4 }

/* The controls wrap in groups, so that no button is left alone on a row. */
.controls, .controls > div { display: flex; gap: 0.5rem; align-items: center; justify-content: center }
.controls { flex-wrap: wrap; padding: 0.9rem 0.75rem 1.1rem }
.controls > div { min-width: 0 }
.motor input { width: 7rem }
.rpm { flex: none; width: 4rem; color: var(--faint); font-variant-numeric: tabular-nums; white-space: nowrap }

/* The workroom, which is beside the theater if there's room, and otherwise below it. */

.workroom { background: var(--panel); min-width: 0 }

.workroom > header {
  position: sticky;
  top: 0;
  z-index: 1;
  display: flex;
  align-items: center;
  justify-content: space-between;
  padding: 0.5rem 1.1rem 0;
  background: var(--panel);
  border-bottom: 1px solid var(--line);
}

.workroom [role="tablist"] { border: 0; box-shadow: none }
.workroom [role="tabpanel"] { display: grid; gap: 1.1rem; padding: 1rem 1.1rem 2rem }
.workroom section { display: grid; gap: 0.45rem; outline: 0 }
.workroom h2 { display: flex; align-items: baseline; justify-content: space-between }

.name { display: grid; grid-template-columns: auto minmax(0, 1fr); gap: 0.75rem; align-items: center }
.name > input { grid-column: auto; background: var(--night) }

/* The columns are equal, unless a button's words need more than their share. */
.choices { display: grid; grid-template-columns: repeat(3, 1fr); gap: 0.3rem }
.choices.five { grid-template-columns: repeat(5, 1fr) }
.choices button { min-width: max-content; padding-inline: 0.2rem; font-size: 0.8rem }
.choices small { color: var(--faint); font-size: 0.7rem }
.choices.four { grid-template-columns: repeat(4, 1fr) }
.choices.six { grid-template-columns: repeat(6, 1fr) }

.shapes button { height: 2.5rem; gap: 0.3rem; justify-content: start }
.shapes .piece { flex: none; width: 2.2rem; height: 1.6rem }

/* On a small phone, the shapes and the fabrics go two to a row. */
@media (width < 24rem) {
  .choices { grid-template-columns: repeat(2, 1fr) }
  .choices.five { column-gap: 0.15rem }
  .five button { padding-inline: 0.1rem }
}

/* This fits in the gap under the heading, or a length's slider would jump as it was dragged. */
.tiers > :is(h2, .taken-up) { grid-area: 1 / 1 }
.tiers > h2 { margin-bottom: 0.9rem }
.tiers > .taken-up { place-self: end; margin-block: 0 -0.25rem }

.tier { display: grid; gap: 0.45rem; padding: 0.6rem; border: 1px dashed var(--line); border-radius: 0.6rem }
.tier header { display: flex; align-items: center; justify-content: space-between }
.tier h3 { font-size: 0.85rem }

.fitting { padding: 0.9rem 1.1rem; border-bottom: 1px solid var(--line) }
.fitting h2 { margin: 0 }
.fitting header { display: flex; align-items: center; justify-content: space-between }

.slider, .tape { display: grid; grid-template-columns: 3rem 1fr 3rem; gap: 0.5rem; align-items: center; font-weight: 400 }
.tape { grid-template-columns: 6.2rem 1fr 3.4rem }
:is(.slider, .tape) > * { grid-column: auto }
:is(.slider, .tape) span { text-align: end; font-variant-numeric: tabular-nums; white-space: nowrap }

/* The cutting table, whose heading shows under the theater. */

.cutting-table { display: grid; gap: 0.6rem; padding: 0.9rem 1.5rem 2.5rem; border-top: 1px solid var(--line) }
.cutting-table > * { min-width: 0 }
.cutting-table :is(table, tr, th, td) { background: none; border-color: var(--line); white-space: normal }

/* A phone has to show the whole of each name, since two may differ only at the end. */
.cutting-table table { min-width: 0 }
.cutting-table th * { white-space: normal }
.cutting-table thead th * { overflow-wrap: anywhere; unicode-bidi: plaintext }
.pattern h3 { overflow-wrap: anywhere }

.patterns { display: grid; grid-template-columns: repeat(auto-fit, minmax(17rem, 1fr)); gap: 1rem; margin-block: 0.5rem }

.pattern {
  padding: 1rem;
  border-radius: 0.6rem;
  background: radial-gradient(var(--raised) 1px, transparent 1.5px) 0 0 / 1rem 1rem, var(--panel);
}

.pieces { display: flex; flex-wrap: wrap; gap: 0.35rem; margin: 0.5rem 0 0.9rem; color: var(--dye) }

@media (width >= 60rem) {
  .studio { display: grid; grid-template-columns: minmax(0, 1fr) 25.5rem }

  .workroom {
    position: sticky;
    top: 0;
    grid-row: span 2;
    height: 100dvh;
    overflow-y: auto;
    border-left: 1px solid var(--line);
  }
}

@media (width < 60rem) {
  .theater { height: auto }
  .stage { flex: none; height: min(72vw, 75dvh) }
}

/* On a phone, the stage stays in view while the workroom scrolls under it. */
@media (width < 36rem) {
  .theater { display: contents }
  .workroom > header { position: static }

  .stage {
    position: sticky;
    top: 0;
    z-index: 5;
    height: min(68vw, 45dvh);
    background: radial-gradient(closest-side, #35243d, var(--night));
  }

  html { scroll-padding-top: min(68vw, 45dvh) }
  .theater > header, .cutting-table { padding-inline: 1rem }
  .caption h2 { font-size: 1.15rem }
  .caption dl { display: block }
  .caption dl div { display: flex; align-items: baseline; justify-content: space-between }
  .legend, .speed { font-size: 0.7rem }
  .speed { inset: 0.1rem auto auto 1rem }
}
