@import "stet/look";

@palette { color: #b3233a; gray: warm }

:root {
  --font-sans: "Iowan Old Style", "Palatino Linotype", Palatino, Georgia, serif;
  --font-heading: var(--font-sans);
  --linen: #fbf3e0;
  --ink: #3a2b2c;
  --faded-ink: #73604f;
  --yarn: #b3233a;
  --gold: #ffc94d;
  --night: #2b2f45;
  --ribbon: #8a2be2;
  --ribbon-ink: #6a2a9e;
}

html, body { margin: 0; height: 100%; overflow: hidden; color: var(--ink); background: var(--night); }
canvas { position: fixed; inset: 0; width: 100%; height: 100%; touch-action: none; cursor: crosshair; }
canvas.tool-move { cursor: grab; }

/* The keyboard's pointer, as the eye of a needle. */
.needle {
  position: fixed;
  translate: -50% -50%;
  width: 24px;
  height: 24px;
  border: 3px solid var(--linen);
  border-radius: 50%;
  box-shadow: 0 0 0 2px var(--ink), inset 0 0 0 2px var(--ink);
  pointer-events: none;
}
.needle.down { width: 18px; height: 18px; border-color: var(--gold); }

/* Each panel is a cloth label, sewn on. The camera keeps clear of the panels by the numbers in
   src/panels/sizes.stet, so change those along with a panel's size or inset, or a @media limit. */
.label {
  color: var(--ink);
  background: var(--linen);
  border-radius: 10px;
  outline: 1.5px dashed #c4a987;
  outline-offset: -6px;
  box-shadow: 0 3px 14px #1b142066;
}

.no-gpu { position: fixed; inset: 40% auto auto 50%; translate: -50%; padding: 1.5rem; }

.toolbar {
  position: fixed;
  inset: auto 8px 12px;
  display: grid;
  justify-items: center;
  gap: 6px;
  pointer-events: none;
  user-select: none;
}
.toolbar p { margin: 0; padding: 3px 14px; border-radius: 14px; text-align: center; color: var(--linen); background: #2b2f45e8; }
.toolbar p.news { color: var(--ink); background: var(--gold); font-weight: bold; }
.toolbar .buttons { display: flex; gap: 2px; padding: 10px 11px; pointer-events: auto; }
.toolbar hr { height: auto; margin: 4px 6px; border: 0; border-left: 1.5px dashed #c4a987; }
.toolbar button { padding-inline: 11px; border: 0; color: inherit; background: none; box-shadow: none; font-size: 1rem; }
.toolbar button:hover { background: #efe0c2; }
.toolbar button[aria-pressed="true"] { color: var(--linen); background: var(--yarn); }

.tally { position: fixed; inset: 12px auto auto 12px; display: grid; gap: 5px; width: 262px; padding: 14px 18px 16px; }
.tally h1 { margin: 0; color: var(--yarn); font-size: 1.55rem; font-style: italic; line-height: 1.1; }
.tally p { margin: 0; line-height: 1.3; }
.tally .date { display: flex; align-items: center; gap: 4px; font-weight: bold; }
.tally .date span { flex: 1; }
.tally .date i { width: 11px; height: 11px; border-radius: 50%; opacity: 0.3; transition: 0.6s; }
.tally .date i.now { opacity: 1; scale: 1.25; }
.season-spring { background: #e58aa6; }
.season-summer { background: #5d9452; }
.season-autumn { background: #dd8a2e; }
.season-winter { background: #6684c9; }
.tally .happening { min-height: 2.6em; color: var(--faded-ink); }
.tally .warm strong { font-size: 1.35rem; }
.tally dl { display: flex; justify-content: space-between; gap: 4px; margin: 2px 0; line-height: 1.2; }
.tally dl div { display: flex; flex-direction: column-reverse; }
.tally dt { color: var(--faded-ink); font-size: 0.8rem; font-weight: normal; }
.tally dd { margin: 0; font-weight: bold; }
.tally button { color: inherit; background: #fffaf0; border-color: #c4a987; }
.tally .followed svg { color: var(--ribbon); }

/* The last bar isn't a winter, so it stands apart, on a ground of its own. */
.chart {
  --last-bar: 22px;
  --apart: 10px;
  display: grid;
  grid-template: "caption caption caption" "full bars bars" 34px ". first last" / auto 1fr var(--last-bar);
  margin: 0;
  color: var(--faded-ink);
  font-size: 0.75rem;
  line-height: 1.2;
}
.chart figcaption { grid-area: caption; margin: 0 0 8px; color: inherit; font: inherit; }
.chart .full { grid-area: full; align-self: start; padding-right: 4px; translate: 0 -50%; }
.chart .first { grid-area: first; }
.chart .last { grid-area: last; justify-self: center; color: var(--yarn); }
.winters {
  grid-area: bars;
  display: flex;
  align-items: end;
  gap: 1px;
  background: linear-gradient(to left, #efe3c8 var(--last-bar), transparent 0 calc(var(--last-bar) + var(--apart)), #efe3c8 0);
  box-shadow: 0 -1px #c4a987;
}
.winters i { flex: 1; background: #d5a35c; }
.winters i:last-child { flex: 0 0 var(--last-bar); margin-left: var(--apart); background: var(--yarn); }

.story {
  position: fixed;
  inset: 12px 12px auto auto;
  display: grid;
  grid-template: "title close" auto "past past" minmax(0, 1fr) "forecast forecast" auto "buttons buttons" auto "switch switch" auto / 1fr auto;
  width: 290px;
  padding: 16px 18px;
}
.story > button { grid-area: close; margin: -4px -6px 0 0; }
.story h2 { grid-area: title; margin: 0; font-size: 1.1rem; }
.story section { grid-area: past; margin-right: -8px; padding-right: 8px; overflow: auto; scrollbar-width: thin; }
.story p { margin: 0; }
.story .totals { margin: 2px 0 10px; color: var(--yarn); }
.story .advice { margin-top: 8px; color: var(--yarn); }
.story .pinned { position: sticky; inset-block: 0; display: flex; align-items: start; gap: 6px; background: var(--linen); }
.story .pinned.covering { box-shadow: 0 -6px 6px var(--linen); }
.story .ending { flex: 1; font-style: italic; }
.story .more { display: flex; align-items: center; padding: 0 4px 0 8px; border-radius: 9px; font-size: 0.8rem; font-weight: bold; line-height: 18px; background: var(--gold); }
.story .last-line { position: relative; top: -4px; }
.story .forecast { grid-area: forecast; margin-top: 2px; color: var(--ribbon-ink); font-weight: bold; line-height: 1.3; }
.story footer { grid-area: buttons; display: flex; gap: 6px; margin-top: 6px; }
.story footer button { flex: 1; border: 0; color: var(--linen); background: var(--ribbon-ink); white-space: nowrap; }
.story footer button:hover { background: var(--ribbon); }
.story > label { grid-area: switch; display: flex; align-items: center; gap: 8px; margin: 0 0 -4px; padding: 6px 0 4px; color: var(--ribbon-ink); white-space: nowrap; }
.story > label input { margin: 0; }
.story > label input:checked { border-color: var(--ribbon-ink); background-color: var(--ribbon-ink); }
.story ol { margin: 6px 0; padding-left: 1.6em; }
.story li { margin: 0; }
.story li::marker { color: #96650a; font-weight: bold; }
.story small { float: right; color: var(--faded-ink); }

.marker {
  position: fixed;
  translate: -50% -70%;
  min-width: 20px;
  padding: 0 6px;
  border-radius: 10px;
  font-weight: bold;
  line-height: 20px;
  text-align: center;
  white-space: nowrap;
  background: var(--gold);
  box-shadow: 0 1px 5px #000a;
  pointer-events: none;
}
.marker.raised { translate: -50% calc(-100% - 2px); }

/* ## Smaller windows */

@media (width <= 900px), (height <= 480px) {
  .tally :is(.happening, .chart), .tally.behind { display: none; }
}

/* In a narrow window, the tally or the card spans the top. */
@media (width <= 600px) {
  .tally { inset: 8px 8px auto; grid-template-columns: 1fr 1fr; align-items: center; gap: 2px 10px; width: auto; font-size: 0.8rem; }
  .tally h1 { font-size: 1.2rem; }
  .tally dl { grid-column: 1 / -1; order: 1; }
  .tally .followed { grid-column: 1 / -1; order: 2; }
  .tally dl div { flex-direction: row-reverse; gap: 4px; }
  .tally .warm strong { font-size: 1rem; }
  .story { inset: 8px 8px auto; width: auto; padding-block: 12px; }
  .toolbar button { flex-direction: column; gap: 0; min-width: 0; padding-inline: 9px; font-size: 0.8rem; }
}

/* A card has to fit its buttons, its forecast and some of its wearers in very little room. */
@media (width <= 360px), (height <= 480px) {
  .story { padding-block: 12px; font-size: 0.875rem; line-height: 1.35; }
  .story h2 { font-size: 1rem; }
}

/* With least room of all, its buttons go beside its title, and its switch beside its forecast. */
@media (width <= 600px) and (height <= 480px) {
  .story { grid-template: "title buttons close" auto "past past past" minmax(0, 1fr) "forecast forecast forecast" auto / 1fr auto auto; }
  .story footer { margin: -4px 6px 0; }
  .story .forecast { margin-right: 130px; }
  .story > label { grid-area: forecast; place-self: start end; margin-block: 2px -6px; padding-block: 0 6px; line-height: 18px; }
}

/* ## The card's height

   Just one of these three limits applies in any window, and nothing overrides it. */
@media (width > 600px) {
  .story { max-height: calc(100dvh - 140px); }
}

@media (width <= 600px) and (height > 480px) {
  .story { max-height: max(30dvh + 40px, 220px + var(--for-forecast, 0px)); }
}

@media (width <= 600px) and (height <= 480px) {
  .story { max-height: calc(30dvh + 24px + var(--for-forecast, 0px)); }
}

/* A forecast takes up to three lines, and mustn't move the switch from under the pointer. In a large
   window, it has room for them all. In any other, the card is as tall as its limit allows and the
   wearers give way. A narrow window's limit is then a little higher. */
@media (width >= 601px) and (height >= 481px) {
  .story .forecast { min-height: 3.9em; align-content: center; }
}

@media (width <= 600px), (height <= 480px) {
  .story:has(.forecast) { height: 100dvh; }
}

@media (width <= 600px) and (height >= 481px) {
  .story:has(.forecast) { --for-forecast: 20px; }
}

@media (width <= 600px) and (height <= 480px) {
  .story:has(.forecast.long) { --for-forecast: 1.3em; }
}
