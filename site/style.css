@import "stet/look";

@palette { color: #b8432a; gray: warm }

:root {
  --paper: #fbf3dd;
  --ink: #2c2722;
  --faded: #6b5d48;
  --secondary: light-dark(#f3e8ca, #2c2722);
  --alarm: #9c1f33;
  --font-heading: "Iowan Old Style", "Palatino Linotype", Palatino, Georgia, "Liberation Serif", serif;
  --lift: 0 2px 4px rgb(40 25 10 / 0.25), 0 10px 28px rgb(40 25 10 / 0.3);
}

body { margin: 0 }

.game { position: fixed; inset: 0; overflow: hidden; background: #94703e; color: var(--ink) }
.game:focus { outline: none }
.scene { position: absolute; inset: 0; width: 100%; height: 100%; touch-action: none }
.scene.magnified { touch-action: pinch-zoom }

/* The instruments lie over the river, and let the pointer through to it. The camera keeps her below
   the header and above the rest. */
.hud {
  position: absolute;
  inset: 0;
  display: grid;
  grid-template: "bar bar bar" 1fr "load trunk map" auto / 1fr auto 1fr;
  gap: 12px;
  padding: 14px;
  pointer-events: none;
  user-select: none;
}
.hud button { pointer-events: auto }

.panel { background: var(--paper); border-radius: 14px; box-shadow: var(--lift); padding: 8px }
.panel canvas { display: block; border-radius: 8px }

.load { grid-area: load; place-self: end start; display: flex; gap: 12px }
.load canvas { width: 238px; aspect-ratio: 280 / 190 }
.load dl { display: grid; align-content: space-between; margin: 0; min-width: 92px }
.load dt { font-size: 11px; line-height: 1.2; color: var(--faded) }
.load dd {
  margin: 0;
  font-size: 17px;
  line-height: 1.2;
  font-weight: 700;
  font-variant-numeric: tabular-nums;
}
.load .alarm dd { color: var(--alarm) }

.corner-map { grid-area: map; place-self: end }
.corner-map .river-map { width: clamp(232px, var(--meters-across) * 4.4px, 33vw) }

.river-map { margin: 0 }
.river-map canvas { display: block; width: 100%; border-radius: 8px }
.river-map figcaption {
  margin-top: 6px;
  font-size: 11px;
  line-height: 1.4;
  color: var(--faded);
  text-align: center;
}
.river-map p { margin: 0 }
.legend {
  display: flex;
  flex-wrap: wrap;
  justify-content: center;
  gap: 0 8px;
  margin: 0;
  padding: 0;
  list-style: none;
}
.legend li { display: flex; align-items: center; gap: 3px; margin: 0 }
.legend i {
  width: 10px;
  height: 10px;
  border-radius: 3px;
  box-shadow: inset 0 0 0 1px rgb(0 0 0 / 0.2);
}
.legend .flood-mark { background: linear-gradient(225deg, currentColor 45%, var(--faded) 0) }
.legend .way { width: 14px; height: 4px; background: currentColor; box-shadow: 0 0 0 1.5px #fff }

.hud > header {
  grid-area: bar;
  align-self: start;
  display: grid;
  grid-template-columns: 1fr auto auto;
  align-items: start;
  row-gap: inherit;
  column-gap: 8px;
}
.hud > header button {
  width: 44px;
  height: 44px;
  border: 0;
  border-radius: 14px;
  background: var(--paper);
  box-shadow: var(--lift);
}
.errand { margin: 0 auto 0 0; padding: 8px 14px }
.errand h1 { margin: 0; font-size: 21px; line-height: 1.2 }
.errand p {
  display: flex;
  align-items: center;
  gap: 6px;
  margin: 0;
  font-size: 14px;
  color: var(--faded);
  font-variant-numeric: tabular-nums;
}
.errand .alarm { color: var(--alarm) }

/* It keeps its room while he's silent, so that the camera doesn't move when he speaks. */
.advice { grid-area: 2 / 1 / 3 / -1; justify-self: center; min-height: 41px }
.advice p {
  margin: 0;
  padding: 9px 18px;
  border-radius: 20px;
  background: rgb(44 39 34 / 0.88);
  color: #fff8ea;
  font-size: 16px;
  text-align: center;
}
.advice .urgent {
  background: var(--alarm);
  box-shadow: 0 0 0 2px #fff8ea, var(--lift);
  font-weight: 700;
}

.trunk {
  grid-area: trunk;
  align-self: end;
  width: 190px;
  height: 52px;
  border: 0;
  border-radius: 26px;
  background: var(--paper);
  box-shadow: var(--lift);
  font-size: 16px;
  font-weight: 700;
  touch-action: none;
}
.trunk.sweeping { background: #f2b937 }

/* The instruments have five layouts, and each window has just one.

   Layout   Window, in pixels                     At the foot of the screen
   Full     over 940 wide and over 520 high       Her load, the trunk's button and the map.
   Compact  any other that's over 759 wide        The same row, smaller, and with no legend.
   Bare     up to 759 wide and up to 420 high     Her readings, the map and the button.
   Squat    640 to 759 wide and 421 to 520 high   That row, with the side view above the readings.
   Stacked  any other that's up to 759 wide       The map and the button, in a row above her load. */

/* The rules above give Full. This is Compact, whose sizes the three narrow layouts use too. */
@media (width <= 940px), (height <= 520px) {
  .hud { gap: 8px; padding: 8px }
  .hud .panel { padding: 6px }
  .hud .errand { padding: 5px 12px }
  .errand h1 { font-size: 17px }
  .advice { min-height: 52px }
  .advice p { padding: 6px 14px; font-size: 14px }
  .load { gap: 8px }
  .load canvas { width: 150px }
  .load dl { grid-template-columns: auto auto; align-content: space-around; gap: 0 8px }
  .load dd { font-size: 15px; white-space: nowrap }
  .corner-map .river-map { width: clamp(130px, var(--meters-across) * 2.6px, 28vw) }
  .corner-map .legend { display: none }
  .corner-map figcaption { margin: 0 }
  .trunk { width: 170px }
}

@media (width <= 759px) {
  .corner-map { justify-self: start }
  .corner-map .river-map { width: clamp(120px, var(--meters-across) * 2.6px, 100vw - 208px) }
  .load { justify-self: stretch; max-width: 420px }
  .load dl { flex: 1 }

  /* Bare, which has no side view */
  @media (height <= 420px) {
    .hud { grid-template: "bar bar bar" 1fr "load map trunk" auto / auto 1fr auto }
    .load { flex-direction: column }
    .load canvas { display: none }
  }

  /* Squat */
  @media (width >= 640px) and (420px < height <= 520px) {
    .hud { grid-template: "bar bar bar" 1fr "load map trunk" auto / auto 1fr auto }
    .load { flex-direction: column }
    .load canvas { width: 130px }
  }

  /* Stacked */
  @media (height > 520px), (width < 640px) and (height > 420px) {
    .hud { grid-template: "bar bar" 1fr "map trunk" auto "load load" auto / 1fr auto }
  }
}

/* Whatever the layout, a short window that's wide enough has the mahout's words between the clock
   and Mute, and not in a row below them. */
@media (width >= 560px) and (height <= 520px) {
  .hud > header { grid-template-columns: max-content 1fr auto auto }
  .advice { grid-area: auto }
}

/* The first screen */
.menu {
  position: absolute;
  top: 50%;
  left: 28px;
  translate: 0 -50%;
  display: grid;
  gap: 18px;
  width: 430px;
  max-height: calc(100% - 24px);
  --inset: 28px;
  padding: var(--inset);
  overflow-y: auto;
}
.menu h1 {
  margin: 0 0 12px;
  font-size: 64px;
  line-height: 0.95;
  letter-spacing: -0.02em;
  color: #a63a22;
}
.menu h1 span {
  display: block;
  margin-top: 4px;
  font-size: 36px;
  font-style: italic;
  font-weight: 400;
  color: var(--ink);
}
.menu hgroup p { font-size: 15px; line-height: 1.5; color: var(--ink) }
.menu p { margin: 0 }

.villages { display: grid; gap: 6px; margin: 0; padding: 0; border: 0 }
.village {
  display: flex;
  align-items: center;
  gap: 12px;
  margin: 0;
  padding: 8px 12px;
  border: 2px solid #e8dab6;
  border-radius: 10px;
  cursor: pointer;
}
.village:hover { border-color: #d3bd8a }
.village:has(:checked) { border-color: var(--primary); background: #fffaf0 }
.village .stars { display: flex; margin-left: auto; font-size: 18px; line-height: 0 }
.village strong { display: block; font: 700 18px / 1.2 var(--font-heading) }
.village small { color: var(--faded) }

.river-choice { display: flex; flex-wrap: wrap; align-items: end; gap: 8px }
.river-choice label { width: 104px; margin: 0; white-space: nowrap }
.river-choice :is(.danger, .keys) { width: 100% }
.river-choice :is(input, button) { height: 44px }
.river-choice .icon { width: 44px }
.river-choice .primary { flex: 1; min-width: 0; font-size: 17px; font-weight: 700 }

.keys { font-size: 13px; color: var(--faded) }
.keys ul {
  display: flex;
  flex-wrap: wrap;
  gap: 4px 14px;
  margin: 0 0 6px;
  padding: 0;
  list-style: none;
}
.keys li { display: flex; align-items: center; gap: 4px; margin: 0 }
.keys p { margin: 0 }

/* The pause and the reports */
dialog.sheet {
  width: min(640px, 100vw - 20px);
  max-width: none;
  --inset: 24px;
  padding: var(--inset);
  background: var(--paper);
  color: var(--ink);
  border: 0;
  border-radius: 16px;
}
dialog.sheet::backdrop { background: rgb(30 20 10 / 0.35); backdrop-filter: none }
.sheet .stack { --gap: 14px }
.sheet h2 { margin: 0; font: 700 30px / 1.15 var(--font-heading); color: #a63a22 }
.sheet hgroup p { font-size: 16px; color: var(--ink) }
.sheet .river-map canvas { width: min(100%, var(--meters-across) * min(8px, 0.95vh)); margin: auto }
.sheet footer { display: flex; flex-wrap: wrap; justify-content: end; gap: 8px }
.lessons { margin: 0; padding-left: 18px; font-size: 14px }

/* The browser scrolls to the button that has the focus. So the buttons stay in view, and a panel
   that's too tall for the screen opens at its top. In a tiny window they'd hide all the rest. */
@media (min-height: 300px) {
  .river-choice, .sheet footer {
    position: sticky;
    bottom: calc(-1 * var(--inset));
    margin: -8px calc(-1 * var(--inset));
    padding: 8px var(--inset);
    background: var(--paper);
  }
}
.village input { scroll-margin-block: 24px 170px }

.boxes {
  display: grid;
  grid-template-columns: repeat(6, 1fr);
  gap: 8px;
  margin: 0;
  padding: 0;
  list-style: none;
}
.boxes li {
  position: relative;
  display: grid;
  justify-items: center;
  margin: 0;
  padding: 18px 0 8px;
  border: 2px solid #39302b;
  border-radius: 8px;
  background: #fffdf5;
  animation: stamp 0.3s calc(var(--order) * 0.12s) backwards;
}
/* The slot in the lid. */
.boxes li::before {
  content: "";
  position: absolute;
  top: 8px;
  width: 40%;
  height: 4px;
  border-radius: 2px;
  background: currentColor;
}
.boxes b { font-size: 28px; line-height: 1.1 }
.boxes li > span {
  font-size: 12px;
  font-weight: 700;
  letter-spacing: 0.1em;
  text-transform: uppercase;
  color: #23683c;
}
.boxes .wet { background: #3d566b; color: #e2eff8 }
.boxes .wet > span { color: inherit }

@keyframes stamp { from { opacity: 0; scale: 1.4 } }
@media (prefers-reduced-motion: reduce) { .boxes li { animation: none } }

.forecast {
  display: flex;
  align-items: center;
  gap: 12px;
  margin: 0;
  padding: 10px 14px;
  border-radius: 10px;
  background: #dcebe6;
}
.forecast svg { flex: none; width: 28px; height: 28px }

.channels { margin: 0; padding: 0; list-style: none; font-size: 14px; line-height: 1.4 }
.channels li { margin: 0; color: var(--alarm) }
.channels .known { color: #23683c }

.goals {
  display: grid;
  grid-template-columns: repeat(3, 1fr);
  gap: 8px;
  margin: 0;
  padding: 0;
  list-style: none;
}
.goals li {
  display: grid;
  justify-items: center;
  align-content: start;
  gap: 2px;
  margin: 0;
  text-align: center;
  color: var(--faded);
}
.goals .earned { color: var(--ink); font-weight: 700 }
.goals svg { width: 36px; height: 36px }
:is(.goals, .stars) svg { color: #c4b28a }
:is(.goals, .stars) .earned svg { color: #b57d0c; fill: #f2b937 }

/* The chart */
dialog.chart {
  display: grid;
  grid-template: auto minmax(0, 1fr) auto / minmax(0, 1fr);
  inset: 0;
  width: 100%;
  max-width: none;
  height: 100%;
  max-height: none;
  margin: 0;
  padding: 0;
  border: 0;
  border-radius: 0;
  background: var(--paper);
  color: var(--ink);
}
.chart > * { margin: 0 }
.chart > header { display: flex; align-items: center; gap: 8px; padding: 6px 10px }
.chart h2 { margin: 0 auto 0 0; font: 700 22px / 1.15 var(--font-heading); color: #a63a22 }
.chart .frame { border-block: 1px solid #d3bd8a }
.chart .frame button { background: var(--paper); box-shadow: var(--lift) }
.chart .notes {
  display: grid;
  gap: 2px;
  padding: 5px 10px;
  font-size: 12px;
  line-height: 1.35;
  text-align: center;
}
.chart .notes p { margin: 0 }
.chart .channels {
  display: flex;
  flex-wrap: wrap;
  justify-content: center;
  gap: 0 16px;
  font-size: 12px;
}

/* The menu, the pause and the reports on a small screen */
@media (max-width: 759px) {
  .menu { inset: auto 8px 8px; translate: none; width: auto }

  .sheet h2 { font-size: 24px }
  .sheet footer button { flex: auto }
  .boxes { gap: 4px }
  .forecast { font-size: 14px }
}

@media (max-width: 759px), (max-height: 730px) {
  .menu { --inset: 18px; gap: 12px }
  .menu h1 { margin-bottom: 8px; font-size: 42px }
  .menu h1 span { display: inline; font-size: 24px }
  .menu hgroup p { font-size: 14px; line-height: 1.4 }
  .village { padding: 4px 10px }
  .village strong { font-size: 16px }
}

/* This leaves a phone that's held sideways room for all of a report but its map. */
@media (max-height: 520px) {
  dialog.sheet, .menu { --inset: 14px }
  .menu h1 { margin-bottom: 4px; font-size: 28px }
  .menu hgroup p { font-size: 13px }
  .sheet .stack { --gap: 10px }
  .sheet h2 { font-size: 22px }
  .sheet hgroup { display: flex; flex-wrap: wrap; align-items: baseline; gap: 0 12px }
  .boxes li { padding: 12px 0 4px }
  .boxes li::before { top: 5px }
  .boxes b { font-size: 20px }
  .forecast { padding: 6px 12px; font-size: 14px }
  .goals svg { width: 26px; height: 26px }
}

@media (hover: none) {
  .keys ul { display: none }
}
