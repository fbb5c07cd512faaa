@import "stet/look";
@palette { color: #9db4ff; gray: cool }

:root {
  --font-size: 14px;
  --font-heading: "Iowan Old Style", "Palatino Linotype", Palatino, Georgia, serif;
  --line: #9db4ff24;
  --dim: #9ca8c6;
  --birds: #ffd98a;
  --twins: #dfe3ea;
}

/* These match site/src/draw/inks.stet. */
.cue-sunset { --ink: #ffb35c }
.cue-stars { --ink: #97a4ff }
.cue-field { --ink: #4fe0a6 }

html, body { height: 100%; margin: 0; overflow: hidden; background: #040712; }
#screen { position: fixed; inset: 0; z-index: -1; width: 100%; height: 100%; }
.no-gpu { position: fixed; inset: 45% auto auto 50%; translate: -50%; z-index: 1; }

/* A wide window has a panel on each side of the map. */
main {
  position: fixed;
  inset: 0;
  display: grid;
  grid-template: "captions stage right" auto "left stage right" minmax(0, 1fr) "left tools right" auto "left record record" auto / 20rem minmax(0, 1fr) 19rem;
  color: #e4e9f7;
  background: none;
}
.panels { display: contents; }
.panel { display: flex; flex-direction: column; gap: 1rem; padding: 1.1rem 1.4rem; overflow-y: auto; scrollbar-width: thin; }
.panel > * { flex: none; }
.left { grid-area: left; background: linear-gradient(to right, #040712b0, #04071200); }
.right { grid-area: right; background: linear-gradient(to left, #040712b0, #04071200); }

h1 { margin: 0; font-size: 1.75rem; font-weight: 500; letter-spacing: 0.01em; }
.panel p { margin: 0.25rem 0 0; color: var(--dim); }
.panel button, .tools button { background: #0b1226b0; border-color: var(--line); }
.panel button:hover, .tools button:hover { background: #1b2750; }

/* The map is the largest square that fits on the stage. */
.stage { grid-area: stage; container-type: size; display: grid; place-items: center; }
#map { position: relative; width: 100cqmin; height: 100cqmin; touch-action: none; user-select: none; cursor: crosshair; }
#map.using-magnet { cursor: grab; }
#map.using-magnet:active { cursor: grabbing; }
.cross { display: none; position: absolute; translate: -50% -50%; font-size: 1.6rem; color: white; pointer-events: none; }
#map:focus-visible .cross { display: flex; }
.labels span { position: absolute; translate: -50% -50%; white-space: nowrap; pointer-events: none; font-family: var(--font-heading); }
.labels .region { font-size: max(1.55cqmin, 8px); letter-spacing: 0.3em; text-transform: uppercase; color: #c9d4f08c; }
.labels .stop { margin-top: -2.3cqmin; font-size: 1.35cqmin; font-style: italic; color: #c9d4f070; }
@container (width < 560px) or (height < 560px) { .labels .stop { display: none; } }
.tools { grid-area: tools; justify-self: center; flex-wrap: wrap; justify-content: center; max-width: 100%; margin-bottom: 0.75rem; background: #0b1226b0; }
.tools button[aria-pressed="true"] { background: #2b3a73; color: white; }

/* These go round a slider or the dial, and have just its shape. */
.touchable, .touchable > div { display: grid; grid-template: 100% / 100%; }
.slider .touchable { grid-column: 1 / -1; }
.dial .touchable, .dial .touchable > div { height: 100%; border-radius: 50%; }

.dial { margin: 0; }
.dial > div { position: relative; width: min(100%, 17.5rem, 34vh); aspect-ratio: 1; margin: auto; }
#dial { display: block; width: 100%; height: 100%; border-radius: 50%; box-shadow: 0 0 0 1px var(--line); touch-action: pan-y; cursor: grab; }
#dial:active { cursor: grabbing; }
.dial span { position: absolute; left: 50%; translate: -50%; font: 0.75rem/1 var(--font-heading); pointer-events: none; }
.dial .north { top: 0.8%; }
.dial .south { bottom: 0.6%; }
.dial figcaption { margin-top: 0.5rem; font-size: 0.8rem; text-align: center; color: var(--dim); }

.tricks { display: grid; gap: 0.55rem; }
.slider { display: grid; grid-template-columns: 1fr auto; color: var(--ink); }
.slider input { width: 100%; height: 1.5rem; min-height: 0; margin: 0; appearance: none; overflow: visible; touch-action: pan-y; }

/* A slider starts from its middle, so its track has a notch there and isn't filled from one end. */
.slider input { background: linear-gradient(var(--ink) 0 0) center / 2px 10px no-repeat, linear-gradient(#9db4ff50 0 0) center / 100% 2px no-repeat; }
.slider input::-webkit-slider-runnable-track { height: 14px; background: none; }
.slider input::-moz-range-track, .slider input::-moz-range-progress { background: none; }
.slider input::-webkit-slider-thumb { appearance: none; width: 14px; height: 14px; margin: 0; border: 0; border-radius: 50%; background: var(--ink); box-shadow: 0 0 8px var(--ink); }
.slider input::-moz-range-thumb { width: 14px; height: 14px; border: 0; border-radius: 50%; background: var(--ink); box-shadow: 0 0 8px var(--ink); }

h2 { margin: 0; font-size: 1.2rem; font-weight: 500; }
.clock .segmented { background: #0b1226b0; }
.panel .segmented button[aria-pressed="true"] { background: #2b3a73; color: white; }

/* The stops of this gradient are the phases in site/src/world/clock.stet. */
.hours {
  position: relative;
  height: 6px;
  margin: 0.7rem 0 0.5rem;
  border-radius: 3px;
  background: linear-gradient(to right, #7fa6c4 16%, #ffb35c 23%, #d9583b 37%, #232b6b 43% 82%, #b9719b 90%, #7fa6c4);
}
.now { position: absolute; top: -4px; width: 4px; height: 14px; margin-left: -2px; border-radius: 2px; background: white; box-shadow: 0 0 6px white; }

.bird { display: grid; gap: 0.75rem; padding-top: 0.9rem; border-top: 1px solid var(--line); }
.bird h2 small { font: 0.8rem var(--font-sans); color: var(--dim); }
.panel .story { min-height: 3lh; margin: -0.4rem 0 0; font: italic 1rem/1.3 var(--font-heading); color: #f1ecdf; }
.gauge { display: grid; grid-template-columns: 1fr auto; align-items: baseline; row-gap: 0.2rem; font-variant-numeric: tabular-nums; }
.gauge strong { font-weight: 500; color: var(--ink); }
.gauge span { font-size: 0.8rem; color: var(--dim); }
.gauge span:nth-of-type(odd) { text-align: right; }
.gauge .large { font-weight: 600; color: #ff8092; }
.gauge.unsensed :is(strong, .bar) { opacity: 0.45; }
.fat { --ink: #f1ecdf; grid-template-columns: auto 1fr auto; }
.fat button { justify-self: start; margin-left: 0.6rem; border: 1px solid var(--line); }
.fat .bar + span { grid-column: span 2; }
.bar { grid-column: 1 / -1; height: 4px; border-radius: 2px; background: var(--line); }
.bar div { height: 100%; border-radius: inherit; background: var(--ink); }

.tally { display: flex; justify-content: space-between; margin: 0; padding-top: 0.8rem; border-top: 1px solid var(--line); }
.tally div { display: flex; flex-direction: column-reverse; }
.tally dt { font-size: 0.75rem; font-weight: 400; color: var(--dim); }
.tally dd { margin: 0; font-size: 1.1rem; text-align: left; }

.legend { display: grid; grid-template-columns: 1fr 1fr; gap: 0.2rem 0.5rem; margin: 0; padding: 0.8rem 0 0; border-top: 1px solid var(--line); font-size: 0.8rem; color: var(--dim); list-style: none; }
.legend li { margin: 0; white-space: nowrap; }
.legend li::before { content: ""; display: inline-block; width: 1.1rem; height: 2px; margin-right: 0.45rem; vertical-align: middle; background: var(--ink); box-shadow: 0 0 6px var(--ink); }
.trail-stars { --ink: #8b93ff }
.trail-field { --ink: #3fd99a }
.trail-both { --ink: #6cc4ee }
.trail-unguided { --ink: #8f94ab }
.trail-misled { --ink: #ff5f79 }
.trail-followed { --ink: white }
.legend .trail-twin::before { background: repeating-linear-gradient(to right, #c2c2be 0 4px, transparent 0 7px); box-shadow: none; }

.lessons, .experiment { display: grid; grid-template-columns: 1fr 1fr; gap: 0.4rem; padding-top: 0.8rem; border-top: 1px solid var(--line); }
.lessons h2, .experiment > :not(button) { grid-column: 1 / -1; }
.lessons button, .experiment button { border: 1px solid var(--line); }
.panel .lessons button[aria-pressed="true"] { background: #2b3a73; color: white; }

.experiment .notebook { grid-column: 1 / -1; width: 100%; }
.records { --popover: #0b1226; background: #0b1226; }
.panel .records button { border: 0; }
.panel .records button:focus { background: #2b3a73; }

/* A caption heads the column, which gives up the room. It has three lines' height even if it needs
   less, so that the controls under it keep still through a lesson. */
.captions { grid-area: captions; display: grid; background: linear-gradient(to right, #040712b0, #04071200); }
.caption { display: flex; align-items: center; gap: 0.5rem; }
.caption.showing { min-height: 4.5rem; margin: 0.4rem; padding: 0.4rem 0.4rem 0.4rem 0.8rem; border: 1px solid var(--line); border-radius: 0.6rem; background: #070c1ee6; }
.caption p { flex: 1; margin: 0; font: 0.85rem/1.3 var(--font-heading); color: #f1ecdf; }

/* A stage that's 41rem wide has room for it on the sea, in a place that depends on its shape. */
@media (width >= 80rem) {
  .captions { grid-area: stage; container-type: size; z-index: 1; background: none; pointer-events: none; }
  .caption:has(button) { pointer-events: auto; }
  .caption.showing { min-height: 0; }

  /* Under the map. */
  @container (aspect-ratio <= 4 / 5) {
    .caption { place-self: end center; max-width: 38rem; }
    .caption p { font-size: clamp(0.85rem, 1.3vw, 1.15rem); }
  }

  /* In the southwest corner. It takes the stage's margin, which is 50cqw - 50cqmin, and 19.7% of the
     map, which leaves 30.3cqmin. The Winter Woods begin just beyond, 302 miles into the 1,500. */
  @container (aspect-ratio > 4 / 5) {
    .caption { position: relative; place-self: end start; width: min(50cqw - 30.3cqmin, 18rem); }
    .caption.showing { margin: 0; padding: 0.4rem 0.45rem; }
    .caption p { font-size: clamp(0.85rem, 1.85cqmin, 1.15rem); line-height: 1.25; }
    .caption button { position: absolute; top: calc(100% - 0.3rem); left: 0.45rem; border: 1px solid var(--line); border-radius: 50%; background: #070c1e; }
  }

  /* That corner is too low on a small map, so here it takes the margin and 5% of the map, short of
     the western islet. The type's size is the margin less 5.9rem, so it's smallest until the margin
     is 6.75rem, and largest from 7.05rem. That's fitted to the longest caption, not worked out. */
  @container (aspect-ratio >= 3 / 2) {
    .caption { width: min(50cqw - 45cqmin, 18rem); }
    .caption p { font-size: clamp(0.85rem, 50cqw - 50cqmin - 5.9rem, 1.15rem); }
  }
}

/* The open record is a strip under the map, whose height stays the same as it gains rows. */
.record {
  grid-area: record;
  display: grid;
  grid-template: "plot title title" auto "plot nights outcomes" minmax(0, 1fr) / auto minmax(0, 1fr) auto;
  gap: 0.3rem 1rem;
  height: min(15rem, 40dvh);
  padding: 0.45rem 1.4rem 0.5rem 1rem;
  border: solid var(--line);
  border-width: 1px 0 0 1px;
  border-radius: 0.6rem 0 0;
  background: #070c1ee6;
}
.record > .row { grid-area: title; flex-wrap: nowrap; }
.record button { flex: none; border: 1px solid var(--line); background: #0b1226; }
.record button:hover { background: #1b2750; }
.record h2 small { display: inline; margin-left: 0.3rem; font: 0.8rem var(--font-sans); color: var(--dim); }
.record :is(.nights, .outcomes) { --border: var(--line); --muted-foreground: var(--dim); margin: 0; padding: 0; scrollbar-width: thin; }
.record :is(th, td) { height: auto; padding: 0.2rem 0.35rem; font-size: 0.8rem; background: none; }
.record th { background: #070c1e; }
.record tr { background: none; }
.record th, .record th * { font-size: 0.72rem; line-height: 1.15; white-space: normal; }
.record td:nth-child(n + 9) { min-width: 5rem; line-height: 1.15; white-space: normal; }
.nights { grid-area: nights; }
.record .nights td:first-child { padding-block: 0.1rem; }
.nights button { min-width: 2rem; height: 1.4rem; min-height: 0; padding: 0 0.4rem; }
.nights button[aria-pressed="true"] { border-color: #9db4ff; background: #2b3a73; color: white; }
.nights :is(td, th):nth-child(n + 2):nth-child(-n + 4) { color: var(--birds); }
.nights td:nth-child(8) { font-weight: 600; }
.outcomes { grid-area: outcomes; }
.outcomes :is(td, th):nth-child(2) { color: var(--birds); }
.plot { grid-area: plot; margin: 0; }
.plot svg { display: block; width: calc(min(15rem, 40dvh) - 2.4rem); margin: auto; }
.plot .rim, .plot .axes { fill: none; stroke: #9db4ff50; }
.plot .axes { stroke: var(--line); }
.plot text { fill: var(--dim); font: 15px var(--font-heading); text-anchor: middle; dominant-baseline: central; }
.plot g circle { stroke: var(--ink); stroke-opacity: 0.7; fill: none; }
.plot line { stroke: var(--ink); stroke-width: 2.5; stroke-linecap: round; }
.plot .birds { --ink: var(--birds); }
.plot .birds circle { stroke: none; fill: var(--ink); fill-opacity: 0.6; }
.plot .twins { --ink: var(--twins); }
.plot .twins line { stroke-width: 5; stroke-opacity: 0.45; }
.plot figcaption { display: flex; justify-content: center; gap: 0.6rem; margin: 0.1rem 0 0; font-size: 0.75rem; color: var(--dim); }
.plot figcaption .birds::before { content: "● "; color: var(--ink); }
.plot figcaption .twins::before { content: "○ "; color: var(--ink); }
main:has(.record) .right { gap: 0.55rem; padding-block: 0.8rem 0.4rem; }
main:has(.record) .bird { gap: 0.55rem; }

.help { align-self: start; }
.about { width: min(38rem, 94vw); max-width: none; background: #0b1226; }
.panel .about p { margin: 0 0 0.7rem; color: #d3daee; }
.about .row { margin-bottom: 0.7rem; }
.about h3 { margin: 1rem 0 0.5rem; font-size: 1.05rem; font-weight: 500; }
.about b { font-weight: 500; color: var(--ink); }

/* A narrower window has both panels in one column, with the clock near the top. */
@media (width < 1150px) {
  main { grid-template: "captions stage" auto "panels stage" minmax(0, 1fr) "panels tools" auto / 20rem minmax(0, 1fr); }
  .panels { grid-area: panels; display: flex; flex-direction: column; gap: 1rem; padding: 1.1rem 1.4rem; overflow-y: auto; scrollbar-width: thin; background: #040712a0; }
  .captions { background: #040712a0; }
  .panel { display: contents; }
  .record { flex: none; grid-template: "title" "plot" "nights" "outcomes" / minmax(0, 1fr); gap: 0.75rem; height: auto; padding: 0.8rem 0 0; border-left: 0; border-radius: 0; background: none; }
  .plot svg { width: 12rem; }

  /* A night is a card, with the birds' figures over their twins'. */
  .nights { max-height: 24rem; }
  .nights :is(table, tbody) { display: block; }
  .nights thead { display: none; }
  .nights tr { display: grid; grid-template-columns: repeat(3, 1fr); padding-block: 0.4rem; border-top: 1px solid var(--line); }
  .record .nights td { padding-block: 0.1rem; border: 0; text-align: left; }
  .nights td:first-child { grid-column: 1 / -1; }
  .nights button { gap: 0.3rem; height: 2rem; padding-inline: 0.8rem; }
  .nights [data-heading]::before { content: attr(data-heading); }
  .nights span[data-heading]::before { display: block; font-size: 0.68rem; font-weight: 400; color: var(--dim); }
  .panel > header, .clock { order: -1; }
}

/* A tall window has that column under the map, and so does one with no room for it at the side. */
@media (width < 1150px) and (orientation: portrait), (width < 560px) {
  main { --most: 60dvh; grid-template: "stage" min(100vw, var(--most)) "tools" auto "captions" auto "panels" minmax(0, 1fr) / minmax(0, 1fr); }
  .panels { padding-inline: max(1.4rem, 50vw - 15rem); border-top: 1px solid var(--line); }
  .captions { padding-inline: max(0rem, 50vw - 15.4rem); background: none; }

  /* On a small phone the map gives up some of a caption's room, the same for every caption. It leaves
     17.5rem: about 4.5 for the tools, 5.3 for a caption of three lines and 7.7 for the column. */
  main:has(.caption.showing) { --most: clamp(45dvh, 100dvh - 17.5rem, 60dvh); }
}
@media (width < 440px), (width < 780px) and (orientation: landscape) {
  .tools button { gap: 0.25rem; padding-inline: 0.4rem; font-size: 0.78rem; }
}
