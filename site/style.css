@import "stet/look";

@palette { color: #b8432a; gray: warm }

:root {
  --paper: #fbf3dd;
  --ink: #2c2722;
  --faded: #6b5d48;
  --alarm: #9c1f33;
  --font-heading: "Iowan Old Style", "Palatino Linotype", Palatino, Georgia, "Liberation Serif", serif;
  --lift: 0 2px 4px rgb(40 25 10 / 0.25), 0 10px 28px rgb(40 25 10 / 0.3);
}

body { margin: 0 }

.game { position: fixed; inset: 0; overflow: hidden; background: #94703e; color: var(--ink) }
.scene { position: absolute; inset: 0; width: 100%; height: 100%; touch-action: none }

/* The instruments lie over the river, and let the pointer through to it. */
.hud {
  position: absolute;
  inset: 0;
  display: grid;
  grid-template: "bar bar bar" auto "advice advice advice" 1fr "load trunk chart" auto / 1fr auto 1fr;
  gap: 12px;
  padding: 14px;
  pointer-events: none;
  user-select: none;
}
.hud button { pointer-events: auto }

.panel { background: var(--paper); border-radius: 14px; box-shadow: var(--lift); padding: 8px }
.panel canvas { display: block; border-radius: 8px }

.load { grid-area: load; place-self: end start; display: flex; gap: 12px }
.load canvas { width: 238px; aspect-ratio: 280 / 190 }
.load dl { display: grid; align-content: space-between; margin: 0; min-width: 92px }
.load dt { font-size: 11px; line-height: 1.2; color: var(--faded) }
.load dd { margin: 0; font-size: 17px; line-height: 1.2; font-weight: 700; font-variant-numeric: tabular-nums }
.load .alarm dd { color: var(--alarm) }

.chart { grid-area: chart; place-self: end }
.chart .river-map { width: clamp(232px, var(--meters-across) * 4.4px, 33vw) }

.river-map { margin: 0 }
.river-map canvas { display: block; width: 100%; border-radius: 8px }
.river-map figcaption { margin-top: 6px; font-size: 11px; line-height: 1.4; color: var(--faded); text-align: center }
.river-map p { margin: 0 }
.legend { display: flex; flex-wrap: wrap; justify-content: center; gap: 0 8px; margin: 0; padding: 0; list-style: none }
.legend li { display: flex; align-items: center; gap: 3px; margin: 0 }
.legend i { width: 10px; height: 10px; border-radius: 3px; box-shadow: inset 0 0 0 1px rgb(0 0 0 / 0.2) }

.hud > header { grid-area: bar; display: flex; align-items: start; gap: 8px }
.hud > header button { width: 44px; height: 44px; border: 0; border-radius: 14px; background: var(--paper); box-shadow: var(--lift) }
.errand { margin: 0 auto 0 0; padding: 8px 14px }
.errand h1 { margin: 0; font-size: 21px; line-height: 1.2 }
.errand p { display: flex; align-items: center; gap: 6px; margin: 0; font-size: 14px; color: var(--faded); font-variant-numeric: tabular-nums }
.errand .alarm { color: var(--alarm) }

.trunk {
  grid-area: trunk;
  align-self: end;
  width: 190px;
  height: 52px;
  border: 0;
  border-radius: 26px;
  background: var(--paper);
  box-shadow: var(--lift);
  font-size: 16px;
  font-weight: 700;
  touch-action: none;
}
.trunk.sweeping { background: #f2b937 }

/* The first screen */
.menu {
  position: absolute;
  top: 50%;
  left: 28px;
  translate: 0 -50%;
  display: grid;
  gap: 18px;
  width: 430px;
  max-height: calc(100% - 24px);
  padding: 28px;
  overflow-y: auto;
  border-top: 8px solid var(--primary);
}
.menu h1 { margin: 0 0 12px; font-size: 64px; line-height: 0.95; letter-spacing: -0.02em; color: #a63a22 }
.menu h1 span { display: block; margin-top: 4px; font-size: 36px; font-style: italic; font-weight: 400; color: var(--ink) }
.menu hgroup p { font-size: 15px; line-height: 1.5; color: var(--ink) }
.menu p { margin: 0 }

.villages { display: grid; gap: 6px; margin: 0; padding: 0; border: 0 }
.village { display: flex; align-items: center; gap: 12px; margin: 0; padding: 8px 12px; border: 2px solid #e8dab6; border-radius: 10px; cursor: pointer }
.village:hover { border-color: #d3bd8a }
.village:has(:checked) { border-color: var(--primary); background: #fffaf0 }
.village > span { flex: 1 }
.village strong { display: block; font: 700 18px / 1.2 var(--font-heading) }
.village small { color: var(--faded) }

.river-choice { display: flex; align-items: end; gap: 8px }
.river-choice label { width: 104px; margin: 0 }
.river-choice :is(input, button) { height: 44px }
.river-choice .icon { width: 44px }
.river-choice .primary { flex: 1; font-size: 17px; font-weight: 700 }

.keys { font-size: 13px; color: var(--faded) }
.keys ul { display: flex; flex-wrap: wrap; gap: 4px 14px; margin: 0 0 6px; padding: 0; list-style: none }
.keys li { display: flex; align-items: center; gap: 4px; margin: 0 }
.keys p { margin: 0 }

/* The pause and the reports */
dialog.sheet { width: min(640px, 100vw - 20px); max-width: none; background: var(--paper); color: var(--ink); border-top: 8px solid var(--primary) }
dialog.sheet::backdrop { background: rgb(30 20 10 / 0.35); backdrop-filter: none }
.sheet h2 { margin: 0; font-size: 30px; line-height: 1.15 }
.sheet .river-map canvas { width: min(100%, var(--meters-across) * 7px); margin: auto }
.sheet footer { display: flex; flex-wrap: wrap; justify-content: end; gap: 8px }
.lessons { margin: 0; padding-left: 18px; font-size: 14px }
