@import "stet/look";

@palette { color: #b8432a; gray: warm }

:root {
  --paper: #fbf3dd;
  --ink: #2c2722;
  --faded: #6b5d48;
  --alarm: #9c1f33;
  --font-heading: "Iowan Old Style", "Palatino Linotype", Palatino, Georgia, "Liberation Serif", serif;
  --lift: 0 2px 4px rgb(40 25 10 / 0.25), 0 10px 28px rgb(40 25 10 / 0.3);
}

body { margin: 0 }

.game { position: fixed; inset: 0; overflow: hidden; background: #94703e; color: var(--ink) }
.scene { position: absolute; inset: 0; width: 100%; height: 100%; touch-action: none }

/* The instruments lie over the river, and let the pointer through to it. */
.hud {
  position: absolute;
  inset: 0;
  display: grid;
  grid-template: "bar bar bar" auto "advice advice advice" 1fr "load trunk chart" auto / 1fr auto 1fr;
  gap: 12px;
  padding: 14px;
  pointer-events: none;
  user-select: none;
}
.hud button { pointer-events: auto }

.panel { background: var(--paper); border-radius: 14px; box-shadow: var(--lift); padding: 8px }
.panel canvas { display: block; border-radius: 8px }

.load { grid-area: load; place-self: end start; display: flex; gap: 12px }
.load canvas { width: 238px; aspect-ratio: 280 / 190 }
.load dl { display: grid; align-content: space-between; margin: 0; min-width: 92px }
.load dt { font-size: 11px; line-height: 1.2; color: var(--faded) }
.load dd { margin: 0; font-size: 17px; line-height: 1.2; font-weight: 700; font-variant-numeric: tabular-nums }
.load .alarm dd { color: var(--alarm) }

.chart { grid-area: chart; place-self: end }
.chart .river-map { width: clamp(232px, var(--meters-across) * 4.4px, 33vw) }

.river-map { margin: 0 }
.river-map canvas { display: block; width: 100%; border-radius: 8px }
.river-map figcaption { margin-top: 6px; font-size: 11px; line-height: 1.4; color: var(--faded); text-align: center }
.river-map p { margin: 0 }
.legend { display: flex; flex-wrap: wrap; justify-content: center; gap: 0 8px; margin: 0; padding: 0; list-style: none }
.legend li { display: flex; align-items: center; gap: 3px; margin: 0 }
.legend i { width: 10px; height: 10px; border-radius: 3px; box-shadow: inset 0 0 0 1px rgb(0 0 0 / 0.2) }
