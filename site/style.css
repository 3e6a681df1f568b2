@import "stet/look";

@palette { color: #f4a261; gray: cool }

:root {
  --font-heading: "Iowan Old Style", "Palatino Linotype", Georgia, serif;
  --night: #151d38;
  --dusk: #242f55;
  --haze: #a9b6dc;
  --gold: #ffd166;
  --frost: #f1f5ff;
  background: var(--night);
}

/* The frame */

.game {
  display: grid;
  grid-template: "field header" auto "field desk" 1fr / minmax(0, 1fr) clamp(23.5rem, 33vw, 30rem);
  min-height: 100dvh;
  max-width: none;
  background: linear-gradient(#1c2750, var(--night) 60%);
  color: var(--frost);
}

.game > header {
  grid-area: header;
  display: grid;
  grid-template-columns: 1fr auto;
  align-items: center;
  gap: 1.5rem 0.5rem;
  padding: 1.25rem 1.5rem 0;
}

.game > header nav { grid-area: 1 / 2; display: flex; }
.game > header nav button { color: var(--frost); }
.game > header nav svg { width: 1.25rem; height: 1.25rem; }
.game > header hgroup { grid-column: 1 / -1; }
h1 { margin: 0; font-size: 1.3rem; font-style: italic; font-weight: 400; }
header hgroup { display: grid; gap: 0.15rem; min-width: 0; }
header hgroup p { margin: 0; color: var(--haze); font-size: 0.85rem; }
header h2 { margin: 0; font: 700 2.1rem/1.15 var(--font-heading); }

/* The story has the top quarter, where camera.stet puts no print. If it needs more, the field grows. */
.field { grid-area: field; position: relative; display: grid; grid-template: 1fr 3fr / minmax(0, 1fr); container-type: inline-size; min-height: 180px; background: #edf2fb; }
.field canvas { position: absolute; inset: 0; width: 100%; height: 100%; }
.field .movable { touch-action: none; }

.story, .turned { margin: 0; color: #34467e; pointer-events: none; }
.story { position: relative; max-width: 34em; margin: auto; padding: 0.15em 0.5em; font: italic clamp(0.75rem, 4cqw, 1.45rem)/1.4 var(--font-heading); text-align: center; text-wrap: balance; }

/* This is in pixels, to stay in the strip that camera.stet keeps clear for it. */
.turned { position: absolute; right: 12px; bottom: 2px; display: flex; align-items: center; gap: 4px; font-size: 12px; font-weight: 700; line-height: 1; }
.turned svg { width: 12px; height: 12px; }

/* So are these, to stay in the corner that it keeps clear for them. */
.view-buttons { position: absolute; right: 4px; bottom: 17px; display: grid; border-radius: 9px; background: rgb(255 255 255 / 0.85); box-shadow: 0 0 0 1px #b4c2e6; }
.view-buttons button { display: grid; place-content: center; width: 32px; margin: 0; min-width: 0; height: 32px; min-height: 0; padding: 0; border-radius: 9px; color: #34467e; outline-color: #34467e; outline-offset: -2px; touch-action: none; user-select: none; }
.view-buttons button:enabled:hover { background: #dce5f8; }
.view-buttons button:disabled { opacity: 0.35; }
.view-buttons svg { width: 18px; height: 18px; margin: 0; }

.desk {
  grid-area: desk;
  display: flex;
  flex-direction: column;
  gap: 1.25rem;
  min-width: 0;
  padding: 1.25rem 1.5rem 1.5rem;
}

/* The trails */

.desk [role=tablist] {
  display: grid;
  grid-template-columns: repeat(auto-fill, minmax(9.5rem, 1fr));
  gap: 0.4rem;
  overflow: visible;
  border: 0;
  box-shadow: none;
}

.desk [role=tab] { height: auto; min-height: 0; margin: 0; padding: 0; border: 0; box-shadow: none; }

.track {
  display: flex;
  flex: 1;
  align-items: center;
  gap: 0.55rem;
  padding: 0.5rem 0.65rem;
  border-radius: 0.6rem;
  background: var(--dusk);
  color: var(--frost);
}

.track svg { width: 1.2rem; height: 1.2rem; color: color-mix(in oklab, var(--trail), white 45%); }
[aria-selected=true] .track { background: var(--trail); }
[aria-selected=true] .track svg { color: white; }
.pattern { font: 700 1rem/1.4 ui-monospace, monospace; letter-spacing: 0.12em; white-space: nowrap; }
.pattern small { margin-left: 0.3em; color: inherit; font-size: 0.8em; letter-spacing: 0; }

/* The word */

.desk .answer { display: flex; flex: 1; flex-direction: column; gap: 1rem; padding: 0; }
.slots { display: flex; justify-content: center; gap: 0.3rem; margin: auto 0 0; padding: 0; outline: none; }

.slots li {
  display: grid;
  place-items: center;
  flex: 0 1 3.25rem;
  min-width: 0;
  height: 3.5rem;
  margin: 0;
  border: 2px solid #4a598f;
  border-radius: 0.5rem;
  color: #8c9bcb;
  font-size: 1.6rem;
  font-weight: 700;
}

.slots .deep { background: #090e21; box-shadow: inset 0 4px 8px black; }
.slots .flown { border-style: dashed; }
.slots .next { border-color: var(--frost); }
.slots .typed { border-color: color-mix(in oklab, var(--trail), white 35%); color: white; }
.slots.solved li { border-color: var(--trail); background: var(--trail); box-shadow: none; color: white; }

.reply { min-height: 3em; margin: 0 0 auto; color: var(--haze); line-height: 1.5; text-align: center; text-wrap: balance; }
.reply.good { color: #93e8bf; }
.reply.bad { color: #ffb4a6; }

.actions { display: flex; gap: 0.5rem; }
.actions button { flex: 1; min-height: 2.75rem; padding-inline: 0.3rem; font-size: 1rem; font-weight: 600; }
.actions button:not(.primary) { border-color: #4a598f; background: var(--dusk); color: var(--frost); }
.actions .primary:disabled { background: var(--dusk); color: var(--frost); }
.actions button:not(.primary):enabled:hover { background: #30406f; }
.actions button[aria-pressed=true], .actions button[aria-pressed=true]:enabled:hover { border-color: var(--frost); background: var(--frost); color: var(--night); }

.ending { display: grid; gap: 0.6rem; text-align: center; }
.ending p { margin: 0; color: var(--haze); font-size: 0.9rem; }
.awards { display: grid; grid-template-columns: repeat(3, 1fr); gap: 0.4rem; margin: 0; padding: 0; }

.awards li {
  display: grid;
  justify-items: center;
  gap: 0.4rem;
  margin: 0;
  padding: 0.9rem 0;
  border-radius: 0.6rem;
  background: var(--dusk);
  color: var(--haze);
}

.awards svg { width: 2.25rem; height: 2.25rem; stroke-width: 1.2; }
.awards .won { color: var(--frost); }
.won svg { fill: var(--gold); color: var(--gold); }

@media (prefers-reduced-motion: no-preference) {
  .awards .won svg { animation: pop 0.5s backwards; }
  .awards :nth-child(2) svg { animation-delay: 0.2s; }
  .awards :nth-child(3) svg { animation-delay: 0.4s; }
}

@keyframes pop {
  from { scale: 0; rotate: -60deg; }
  70% { scale: 1.25; }
}

/* The keypad has the buried keyboard's proportions: 40 quarters of a key by 12. */

.keypad { position: relative; aspect-ratio: 40 / 12; margin: 0 -2px; touch-action: manipulation; }

.keypad button {
  position: absolute;
  top: calc(var(--y) * 100% / 12);
  left: calc(var(--x) * 100% / 40);
  display: grid;
  place-items: center;
  width: 10%;
  height: calc(100% / 3);
  min-height: 0;
  padding: 0;
  border: 2px solid transparent;
  border-radius: 0.55rem;
  background: #36447a padding-box;
  color: var(--frost);
  font-weight: 700;
}

.keypad button:hover { filter: brightness(1.2); }
.keypad .swept { background-color: #f6ead2; color: #2b2440; }
.keypad .typed { background-color: var(--trail); color: white; }
.keypad .erase { --x: 32; --y: 8; width: 20%; background-color: var(--dusk); }

.typed-hops { position: absolute; inset: 0; width: 100%; height: 100%; pointer-events: none; }
.typed-hops line { stroke: var(--primary); stroke-width: 0.3; stroke-opacity: 0.6; stroke-linecap: round; }

/* Dialogs */

.game dialog { border-color: var(--dusk); background: var(--night); color: var(--frost); }
.game dialog::backdrop { background: rgb(14 20 48 / 0.55); }
.game dialog > header { display: flex; align-items: start; justify-content: space-between; }
.game dialog h2 { font-size: 1.6rem; }

.calendar { width: 50rem; }
.calendar ol { display: grid; grid-template-columns: repeat(auto-fill, minmax(9rem, 1fr)); gap: 0.5rem; padding: 0; list-style: none; }
.calendar li { display: grid; margin: 0; }

.calendar li button {
  display: grid;
  grid-template-columns: auto 1fr;
  align-content: start;
  gap: 0.15rem;
  padding: 0.7rem 0.8rem;
  border: 2px solid transparent;
  border-radius: 0.6rem;
  background: var(--dusk);
  text-align: start;
  white-space: normal;
}

.calendar li button:hover { background: #30406f; }
.calendar li [aria-current=true] { border-color: var(--primary); }
.calendar .date { font: 700 1.7rem/1.2 var(--font-heading); }
.calendar .stars { display: flex; align-items: center; justify-content: end; color: #6878b0; }
.calendar .stars svg { width: 1rem; height: 1rem; }
.calendar strong, .calendar small { grid-column: 1 / -1; }
.calendar small { color: var(--haze); }

.help { width: 38rem; }
.help .tool { white-space: nowrap; }
.help .tool svg { display: inline; margin-right: 0.25em; vertical-align: -0.15em; }
.legend { display: grid; grid-template-columns: repeat(3, 1fr); gap: 0.75rem; padding: 0; list-style: none; }
.legend li { display: grid; align-content: start; gap: 0.4rem; margin: 0; font-size: 0.85rem; }
.legend canvas { width: 100%; height: 5rem; border-radius: 0.6rem; background: #e6edfa; object-fit: contain; }

/* Small windows. From 320 by 568, 360 by 550 and 568 by 320 up, nothing has to be scrolled to. */

@media (max-height: 48rem) {
  .game > header { row-gap: 0.25rem; padding-top: 0.75rem; }
  .desk { gap: 0.75rem; padding-block: 0.75rem; }
  .desk .answer { gap: 0.6rem; }
  .track { padding-block: 0.35rem; }
  .ending { gap: 0.3rem; line-height: 1.3; }
  .awards li { gap: 0.1rem; padding: 0.4rem 0; }
}

/* On an upright phone, the field goes between the header and the desk. The keypad's height follows
   its width, so a low window has a narrower desk. */

@media (max-width: 52rem) and (orientation: portrait), (max-width: 38rem) {
  .game { grid-template: "header" auto "field" 1fr "desk" auto / minmax(0, 1fr); }
  .calendar ol { grid-template-columns: 1fr 1fr; }
  .desk { justify-self: center; width: min(100%, clamp(24rem, 70dvh, 36rem)); }
}

@media (max-width: 52rem) and (orientation: portrait), (max-width: 38rem), (max-height: 39rem) {
  .game > header { gap: 0.1rem 0.25rem; padding: 0.5rem 0.75rem; }
  h1 { font-size: 0.9rem; }
  .game > header nav { grid-area: 1 / 2 / 3; }
  .game > header hgroup { grid-column: 1; display: flex; align-items: baseline; gap: 0 0.5rem; flex-flow: row wrap; }
  .game > header hgroup h2 { order: -1; }
  header hgroup p { font-size: 0.75rem; }
  header h2 { font-size: 1.25rem; }
  .story { font-size: clamp(0.75rem, 4cqw, 0.95rem); line-height: 1.2; }
  .desk { gap: 0.6rem; padding: 0.6rem 0.5rem; }
  .desk [role=tablist] { display: flex; flex-wrap: wrap; gap: 0.3rem; }
  .desk [role=tab] { flex: 1 0 auto; }
  .track { justify-content: center; padding: 0.5rem 0.4rem; box-shadow: inset 0 -3px var(--trail); }
  .track svg { display: none; }
  .pattern { font-size: 0.85rem; letter-spacing: 0.04em; }
  .desk .answer { gap: 0.4rem; }
  .slots li { flex-basis: 2.6rem; height: 2.6rem; font-size: 1.3rem; }
  .reply { display: grid; place-items: center; min-height: 2.6em; font-size: 0.85rem; line-height: 1.3; }
}

/* On the lowest phones, everything but the keypad gives up some height. */

@media (max-width: 38rem) and (max-height: 42rem), (max-height: 30rem) {
  .game > header { row-gap: 0; padding: 0.25rem 0.25rem 0.25rem 0.5rem; }
  .game > header nav button { width: 2.25rem; min-width: 0; height: 2.25rem; min-height: 0; }
  h1 { font-size: 0.75rem; }
  .game > header h2 { font-size: 1rem; }
  .game > header hgroup p { font-size: 0.7rem; line-height: 1.2; }
  .story { font-size: clamp(0.75rem, 3.5cqw, 0.95rem); }
  .desk { gap: 0.3rem; padding-block: 0.3rem; }
  .desk [role=tablist] { gap: 0.2rem; }
  .track { padding-block: 0.3rem; }
  .desk .answer { gap: 0.3rem; }
  .slots li { flex-basis: 2.1rem; height: 2.1rem; font-size: 1.1rem; }
  .reply { min-height: 2.4em; font-size: 0.8rem; line-height: 1.2; }
  .actions button { min-height: 2.25rem; padding-block: 0; }
  .ending p { font-size: 0.8rem; line-height: 1.2; }
  .awards li { font-size: 0.85rem; padding-block: 0.25rem; }
  .awards svg { width: 1.5rem; height: 1.5rem; }
}

/* On its side, even a small phone has the field beside the desk. */

@media (max-height: 39rem) and (min-width: 35rem) {
  .game { grid-template: "field header" auto "field desk" 1fr / minmax(15rem, 1fr) min(24rem, 100% - 15rem); }
  .desk { width: 100%; }
}

/* The lowest of those needs all of its height for the desk, so the header goes over the field. */

@media (max-height: 24rem) and (min-width: 35rem) {
  .game { grid-template-areas: "header desk" "field desk"; }
  .game > header nav { grid-row: 2; }
  h1 { grid-column: 1 / -1; }
}

/* With the system's colors forced, ours are gone, and so are shadows. So each state has a shape, or
   a pair of the system's colors. Stet's look lets a chosen control keep whatever colors it's given. */

@media (forced-colors: active) {
  .slots li, .slots .next { border-color: CanvasText; color: GrayText; font-style: italic; font-weight: 400; }
  .slots .deep { border-style: double; border-width: 5px; }
  .slots:not(.solved) .next { outline: 3px solid Highlight; }

  .slots .typed, .slots.solved li, .keypad .swept {
    forced-color-adjust: none;
    border-color: CanvasText;
    background: CanvasText padding-box;
    box-shadow: none;
    color: Canvas;
    font-style: normal;
    font-weight: 700;
  }

  /* A key can be both swept and typed. */
  .keypad .typed { outline: 2px solid; outline-offset: -5px; }

  .desk [aria-selected=true], .calendar li button[aria-current=true],
  .actions button[aria-pressed=true], .actions button[aria-pressed=true]:enabled:hover {
    forced-color-adjust: none;
    border-color: Highlight;
    outline-color: CanvasText;
    background: Highlight;
    color: HighlightText;
  }

  .desk [aria-selected=true] .track { background: none; box-shadow: none; color: inherit; }
  .desk [role=tab] .track svg, .calendar .stars, .calendar small { color: inherit; }
  .won svg { fill: currentColor; color: inherit; }

  /* These lie on snow, which keeps its own colors. */
  .turned { background: Canvas; }
  .legend canvas { forced-color-adjust: none; }
}
