@import "stet/look";

@palette { color: #e9b872; gray: warm }

:root {
  --font-heading: "Iowan Old Style", "Palatino Linotype", Palatino, Georgia, serif;
  --night: #17111c;
  --panel: #201826;
  --raised: #2c2233;
  --line: #45384e;
  --brass: #e9b872;
  --faint: #b9acc0;
}

body { background: var(--night) }

button:not(.primary, .ghost, .link) { background: var(--raised); border-color: var(--line) }
button:not(.primary, .link, :disabled):hover { background: var(--line) }
button[aria-pressed="true"]:not(.primary) { background: #4a3a35; border-color: var(--brass); color: #ffe3b8 }
.segmented { background: var(--raised) }
.segmented button:not([aria-pressed="true"]) { border-color: transparent }
input[type="range"] { accent-color: var(--brass); min-width: 0 }

/* The theater: the stage, and what's round it. */

.theater {
  display: flex;
  flex-direction: column;
  height: max(100dvh, 34rem);
  min-width: 0;
  background: radial-gradient(ellipse 75% 60% at 50% 48%, #35243d, var(--night));
}

.theater > header {
  display: flex;
  flex-wrap: wrap;
  gap: 0.5rem 1rem;
  align-items: center;
  justify-content: space-between;
  padding: 1.1rem 1.5rem 0;
}

h1 { font-size: 2rem; font-style: italic; font-weight: 400; color: #fff3e0 }
hgroup p { color: var(--faint) }

.stage { position: relative; flex: 1; min-height: 0 }

.stage canvas {
  position: absolute;
  width: 100%;
  height: 100%;
  cursor: grab;
  touch-action: pan-y;
  user-select: none;
}

.stage canvas.held { cursor: grabbing }

.controls, .motor { display: flex; gap: 0.5rem; align-items: center; justify-content: center }
.controls { flex-wrap: wrap; padding: 0.9rem 0.75rem 1.1rem }
.motor input { width: 7rem }
.rpm { width: 4rem; color: var(--faint); font-variant-numeric: tabular-nums; white-space: nowrap }
