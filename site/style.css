@import "stet/look";

@palette { color: #e9b872; gray: warm }

:root {
  --font-heading: "Iowan Old Style", "Palatino Linotype", Palatino, Georgia, serif;
  --night: #17111c;
  --panel: #201826;
  --raised: #2c2233;
  --line: #45384e;
  --brass: #e9b872;
  --faint: #b9acc0;
}

body { background: var(--night) }

button:not(.primary, .ghost, .link) { background: var(--raised); border-color: var(--line) }
button:not(.primary, .link, :disabled):hover { background: var(--line) }
button[aria-pressed="true"]:not(.primary) { background: #4a3a35; border-color: var(--brass); color: #ffe3b8 }
.segmented { background: var(--raised) }
.segmented button:not([aria-pressed="true"]) { border-color: transparent }
input[type="range"] { accent-color: var(--brass); min-width: 0 }

/* The theater: the stage, and what's round it. */

.theater {
  display: flex;
  flex-direction: column;
  height: max(100dvh, 34rem);
  min-width: 0;
  background: radial-gradient(ellipse 75% 60% at 50% 48%, #35243d, var(--night));
}

.theater > header {
  display: flex;
  flex-wrap: wrap;
  gap: 0.5rem 1rem;
  align-items: center;
  justify-content: space-between;
  padding: 1.1rem 1.5rem 0;
}

h1 { font-size: 2rem; font-style: italic; font-weight: 400; color: #fff3e0 }
hgroup p { color: var(--faint) }

.stage { position: relative; flex: 1; min-height: 0 }

.stage canvas {
  position: absolute;
  width: 100%;
  height: 100%;
  cursor: grab;
  touch-action: pan-y;
  user-select: none;
}

.stage canvas.held { cursor: grabbing }

.controls, .motor { display: flex; gap: 0.5rem; align-items: center; justify-content: center }
.controls { flex-wrap: wrap; padding: 0.9rem 0.75rem 1.1rem }
.motor input { width: 7rem }
.rpm { width: 4rem; color: var(--faint); font-variant-numeric: tabular-nums; white-space: nowrap }

/* The workroom, which is beside the theater if there's room, and otherwise below it. */

.workroom { background: var(--panel); min-width: 0 }

.workroom > header {
  position: sticky;
  top: 0;
  z-index: 1;
  display: flex;
  align-items: center;
  justify-content: space-between;
  padding: 0.5rem 1.1rem 0;
  background: var(--panel);
  border-bottom: 1px solid var(--line);
}

.workroom [role="tablist"] { border: 0; box-shadow: none }
.workroom [role="tabpanel"] { display: grid; gap: 1.4rem; padding: 1rem 1.1rem 2rem }
.workroom section { display: grid; gap: 0.5rem }
.workroom h2 { font-size: 1.1rem; font-weight: 400; color: #fff3e0 }

.choices { display: grid; grid-template-columns: repeat(3, 1fr); gap: 0.3rem }
.choices.five { grid-template-columns: repeat(5, 1fr) }
.choices button { min-width: 0; padding-inline: 0.2rem; font-size: 0.8rem }

@media (width >= 60rem) {
  .studio { display: grid; grid-template-columns: 1fr 25.5rem }
  .theater { position: sticky; top: 0 }
  .workroom { border-left: 1px solid var(--line) }
}
