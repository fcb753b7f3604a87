@import "stet/look";

@palette { color: #4aa3e8; gray: cool }

:root {
  --night: #070c18;
  --panel: #0e172b;
  --edge: #22334f;
  --dim: #93a7c4;
  --hole: #ff5fa8;
  --seam: #ffb02e;
  --original: #4aa3e8;
  --fired: #a5f0dc;
  --header-height: 4rem;
  --above-stage: var(--header-height);
  --font-size: 15px;
  color-scheme: dark;
  background: var(--night);
}

body { background: var(--night) }

.lab button:not(.primary, .danger, .link, [role=tab]) { border-color: transparent; background: #1b2c4b }
.lab button:not(.primary, .danger, .link, [role=tab], :disabled, [aria-disabled=true]):hover { background: #27406b }

/* The frame */

.lab {
  max-width: 100rem;
  margin-inline: auto;
  padding-inline: 1.25rem;
  background: var(--night);
}

.lab > header {
  display: flex;
  flex-wrap: wrap;
  align-items: center;
  gap: 0.25rem 1.5rem;
  min-height: var(--header-height);
}

h1 { margin: 0 auto 0 0; font-size: 1.25rem }

.lab main { padding: 0 }

.lab [role=tablist] { gap: 0.25rem; margin: 0; border: 0; box-shadow: none }

.lab [role=tab] {
  display: grid;
  justify-items: center;
  align-content: center;
  gap: 0;
  width: 2.9rem;
  height: 2.75rem;
  padding: 0;
  border: 1px solid transparent;
  border-radius: 0.5rem;
  box-shadow: none;
  line-height: 1.1;
}

.lab [role=tab][aria-selected=true] { border-color: var(--original); background: var(--panel) }

.lab .bench {
  display: grid;
  grid-template-columns: 16.5rem minmax(0, 1fr) 16.5rem;
  grid-template-rows: auto 1fr;
  grid-template-areas: "brief stage desk" "replay stage desk";
  gap: 0 1rem;
  align-items: start;
  margin: 0;
  padding: 0;
}

.bench > section { display: grid; gap: 1rem; padding-block: 1rem }

.bench > * { margin: 0 }
.brief { grid-area: brief }
.stage { grid-area: stage }
.desk { grid-area: desk }
.replay { grid-area: replay }

.eyebrow {
  margin: 0;
  color: var(--dim);
  font-size: 0.75rem;
  font-weight: 600;
  letter-spacing: 0.08em;
  text-transform: uppercase;
}

.notices { position: sticky; top: 0; z-index: 1 }
.notices .alert { margin: 0.25rem 0 }
.notice { display: flex; align-items: center; justify-content: space-between; gap: 1rem }
.notice p { margin: 0 }

/* The chamber */

.stage {
  position: relative;
  justify-self: center;
  width: min(100%, max(20rem, 100dvh - var(--above-stage) - 5rem));
}

canvas {
  display: block;
  width: 100%;
  aspect-ratio: 1;
  cursor: crosshair;
  touch-action: none;
  user-select: none;
}

/* Nothing is dragged in the workshop, so a finger can scroll and zoom. */
canvas.editing { cursor: pointer; touch-action: manipulation; -webkit-tap-highlight-color: transparent }

.footer { display: grid; align-content: center; justify-items: center; min-height: 3.25rem }

/* Under a verdict, its line is kept clear, so that nothing moves when an atom is picked. */
.caption { min-height: 1lh; margin: 0; color: var(--dim); font-size: 1rem; text-align: center }
.caption.refused { color: var(--seam) }

.verdict {
  display: flex;
  flex-wrap: wrap;
  align-items: center;
  justify-content: center;
  gap: 0.25rem 1rem;
  margin-bottom: 0.25rem;
  padding: 0.4rem 0.5rem 0.4rem 1rem;
  border: 1px solid var(--fired);
  border-radius: 0.75rem;
  background: var(--panel);
}

.verdict p { margin: 0 }
.verdict b { color: var(--fired); font-size: 1.05rem }
.verdict .stars { margin-right: 0.5rem; font-size: 1.35rem }

.stars { color: #3a4b69; font-size: 0.65rem; white-space: nowrap }
.stars .earned { color: #ffd75e }

@media (prefers-reduced-motion: no-preference) {
  .verdict { animation: arrive 0.35s ease-out }
}

@keyframes arrive {
  from { opacity: 0; transform: scale(0.9) }
}

/* The brief */

.brief h2 { margin: 0; font-size: 1.9rem }
.title { overflow-wrap: anywhere; white-space: pre-wrap }
.lesson { margin: 0; line-height: 1.55 }
.brief .alert { margin: 0 }

.goals { display: grid; gap: 0.4rem; margin: 0; padding: 0; list-style: none }

.goals li {
  display: grid;
  grid-template-columns: auto 1fr auto;
  align-items: center;
  gap: 0.65rem;
  margin: 0;
  padding: 0.55rem 0.75rem;
  border: 1px solid var(--edge);
  border-radius: 0.6rem;
  background: var(--panel);
}

.goals .met { border-color: transparent; color: var(--dim) }
.goals .met svg { color: var(--fired) }

.swatch { display: inline-block; width: 1.1rem; height: 1.1rem; border-radius: 50% }
.swatch.hole { border: 2px dashed var(--hole) }
.swatch.original { background: var(--original) }
.swatch.fired { background: var(--fired) }

.swatch.seam {
  background: linear-gradient(135deg, var(--seam) 44%, #6b3600 44% 56%, var(--seam) 56%);
}

/* The gun's controls */

.controls, .books, .replay, .panel {
  display: grid;
  gap: 0.75rem;
  padding: 1rem;
  border: 1px solid var(--edge);
  border-radius: 0.75rem;
  background: var(--panel);
}

.controls.gentle { --charge: #a5f0dc }
.controls.firm { --charge: #ffe08a }
.controls.hard { --charge: #ff7a59 }

.slider { grid-template-columns: 1fr auto; gap: 0.15rem; margin: 0 }
.slider input { grid-column: 1 / -1; width: 100% }
.reading { color: var(--charge); font-variant-numeric: tabular-nums }

.controls .fire {
  height: 2.75rem;
  border: 0;
  background: var(--charge);
  color: var(--night);
  font-size: 1rem;
  font-weight: 700;
}

.controls .fire[aria-disabled=true] { opacity: 0.35 }

.buttons { display: flex; flex-wrap: wrap; gap: 0.4rem }
.buttons button { flex: auto; padding-inline: 0.5rem }

/* The books */

.books { gap: 0.2rem }
.books p { margin: 0 }

.books .sum {
  display: flex;
  justify-content: space-around;
  align-items: baseline;
  margin-block: 0.3rem;
  color: var(--dim);
  font-size: 1.2rem;
}

.term { display: grid; justify-items: center; font-size: 0.8rem; line-height: 1.2 }
.term b { color: var(--foreground); font-size: 1.7rem; font-variant-numeric: tabular-nums }
.working { color: var(--dim); font-size: 0.8rem }

/* The replay */

.replay { gap: 0.4rem }
.replay p { margin: 0 }
.replay > svg { width: calc(100% - 1rem); height: auto; margin-inline: 0.5rem; overflow: visible }
.replay polygon { stroke-width: 1; stroke-linejoin: round }
.replay .so-far { fill: #ff6a4566; stroke: #ff8a66 }
.replay .to-come { fill: #93a7c422 }
.replay input { width: 100% }
.summary { font-size: 0.85rem }

/* Sharing */

.lab > header nav { display: flex; flex-wrap: wrap; gap: 0.4rem }

.lab > header nav button[aria-current=true] { box-shadow: inset 0 0 0 1px var(--original) }

.panel label, .panel p { margin: 0 }
.panel input { width: 100%; background: var(--night) }

/* A press on a disabled button still has to leave a field, whose new goal may enable it. */
.panel button:disabled { pointer-events: none }

.reason { color: var(--dim); font-size: 0.85rem }

.shots { max-height: 11rem; margin: 0; padding-left: 1.75rem; overflow-y: auto; font-size: 0.85rem }
.shots li { margin: 0 }

.lab dialog.catalog { width: min(32rem, 100vw - 2rem); background: var(--panel) }
.catalog h2, .catalog ul { outline: 0 }
.catalog li > div { flex: 1; min-width: 0 }

/* The padding keeps the open puzzle's frame off its letters. */
.catalog .title {
  display: block;
  width: calc(100% + 0.5rem);
  min-height: 1.5rem;
  margin-inline: -0.25rem;
  padding-inline: 0.25rem;
  text-align: start;
}

.catalog small { white-space: normal }
.catalog .stars { font-size: 1rem }
.lab dialog.confirm { background: var(--panel); overflow-wrap: anywhere }

/* The help */

.lab dialog.help { width: min(44rem, 100vw - 2rem); max-width: none; background: var(--panel) }
.help h2 { outline: 0 }
.legend { display: grid; gap: 0.4rem; padding: 0; list-style: none }
.legend li { display: grid; grid-template-columns: auto 1fr; gap: 0.65rem; margin: 0 }
.legend .swatch { margin-top: 0.15rem }
.help dl.shortcuts { display: grid; grid-template-columns: 1fr 1fr; gap: 0 2rem; font-size: 0.85rem }

/* Smaller screens */

/* A short window makes the chamber narrow, but there's room beside it to keep the verdict on one line. */
@media (min-width: 52rem) {
  .footer { justify-content: center }
  .verdict { width: max-content }
}

/* The header keeps to one row for as long as it can. */
@media (max-width: 78rem) {
  .lab > header { column-gap: 0.75rem }
  .lab [role=tab] { width: 2.6rem }
  .help-button .wide-only { display: none }
}

@media (max-width: 68rem) {
  :root { --above-stage: 14.5rem }
  .lab > header nav { order: 2; width: 100% }

  .lab .bench {
    grid-template-columns: minmax(0, 1fr) 16.5rem;
    grid-template-rows: auto auto 1fr;
    grid-template-areas: "brief brief" "stage desk" "stage replay";
  }

  .bench > .brief { gap: 0.5rem; padding-block: 0.5rem 0 }
  .brief h2 { font-size: 1.4rem }
  .goals { grid-template-columns: repeat(3, 1fr) }
}

@media (max-width: 50rem) {
  .lab > header { padding-top: 0.5rem }
  .lab [role=tablist] { order: 1; gap: 0; width: 100% }
  .lab > header nav > button { flex: auto; padding-inline: 0.4rem }
  .lab [role=tab] { flex: 1; width: auto; min-width: 0 }
}

@media (max-width: 42rem) {
  :root { --above-stage: 0rem }
  .lab { padding: 0 0.75rem 1rem }

  .lab .bench {
    grid-template-columns: minmax(0, 1fr);
    grid-template-rows: none;
    grid-template-areas: "brief" "stage" "desk" "replay";
  }

  .goals { font-size: 0.8rem; line-height: 1.2 }
  .goals li { grid-template-columns: auto 1fr; gap: 0.4rem; min-height: 2.8rem; padding: 0.3rem 0.5rem }
  .goals .met svg { display: none }
  .footer { min-height: 5rem }
  .caption { font-size: 0.9rem }
}
