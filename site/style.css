@import "stet/look";

@palette { color: #4fd8ff; gray: cool }

/* The last five match the colors in src/draw/brush.stet. */
:root {
  color-scheme: dark;
  --radius: 10px;
  --night: #070d18;
  --panel: #0f1828;
  --edge: #212e45;
  --player: #4fd8ff;
  --keeper: #ffc53d;
  --hidden: #b197fc;
  --past: #9ca3ab;
  --dive: #ff8a5c;
}

body { background: var(--night) }

/* Stet's own parts take their colors from these. */
main {
  --background: var(--night);
  --card: var(--panel);
  --popover: var(--panel);
  --muted: #182338;
  --secondary: #1c2940;
  --accent: #1c2940;
  --border: var(--edge);
  --muted-foreground: #9fadc4;
  --primary: var(--player);
  --primary-foreground: var(--night);
}

main {
  display: grid;
  grid-template-columns: minmax(0, 1fr);
  gap: 10px;
  max-width: 1480px;
  margin: 0 auto;
  padding: 12px 20px 40px;
  background: none;
}

/* The top of the page */

main > header { display: flex; align-items: center; gap: 6px }
hgroup { display: flex; flex: 1; flex-wrap: wrap; align-items: baseline; gap: 0 16px }
hgroup p { margin: 0; color: var(--muted-foreground) }
h1 { font-size: 1.6rem; font-style: italic; font-weight: 800; letter-spacing: -0.02em }
h1 em { color: var(--keeper) }

.choices { display: flex; gap: 10px }
.choices .segmented { flex: none; align-items: stretch }
.choices .segmented button { height: auto }
.choices [aria-pressed=true] { background: var(--player); color: var(--night) }

/* It scrolls by whole pixels, so without the padding the last tab could stay a little cut off. */
[role=tablist] { display: flex; flex: 1; min-width: 0; gap: 6px; padding-inline-end: 1px; overflow-x: auto; border: 0; box-shadow: none }

[role=tab] {
  flex: 1 0 auto;
  justify-content: space-between;
  gap: 10px;
  margin: 0;
  padding: 7px 12px;
  border: 1px solid var(--edge);
  border-radius: var(--radius);
  background: var(--panel);
  box-shadow: none;
  outline-offset: -2px;
}

[role=tab]:has(.match-count) { padding-block: 0; line-height: 1.15; text-align: start }
.match-count { display: block; color: var(--muted-foreground); font-size: 0.68rem }

[role=tab][aria-selected=true] { border-color: var(--player); background: #102a3d }

/* The stage, and the panel beside it */

.play-area {
  display: grid;
  grid-template-columns: minmax(0, 1fr) 330px;
  gap: 10px;
  height: clamp(510px, 100dvh - 114px, 860px);
  margin: 0;
  padding: 0;
}

.stage, aside {
  display: flex;
  flex-direction: column;
  min-height: 0;
  border: 1px solid var(--edge);
  border-radius: var(--radius);
  background: var(--panel);
}

.stage { position: relative; overflow: hidden }
aside { gap: 10px; padding: 12px 14px }
aside > footer { display: flex; gap: 8px }
aside > footer button { min-height: 44px }
aside > footer .primary { flex: 1; font-size: 1.05rem; font-weight: 700 }

/* A canvas takes the room that it's given, whatever the size of its own picture. */
canvas { display: block; width: 100%; min-height: 0; contain: size }
#pitch { flex: 1; outline-offset: -2px }
.pad { cursor: crosshair; touch-action: none; user-select: none }
.pad:focus:not(:focus-visible) { outline: none }
#pitch.on-teammate { cursor: ew-resize }

/* The score of a match. Its height is fixed, so that the canvas below keeps its size. */

.scoreboard {
  display: grid;
  flex: none;
  grid-template-columns: auto minmax(0, 1fr);
  align-content: center;
  align-items: center;
  gap: 0 14px;
  height: var(--scoreboard-height);
  padding: 0 12px;
  line-height: 1.2;
}

.stage:has(.scoreboard) { --scoreboard-height: 3.6rem }
.scoreboard :is(p, ol, li) { margin: 0 }
.scoreboard ol { display: flex; gap: 4px; padding: 0; list-style: none }
.scoreboard li { padding: 1px 7px; border-radius: 12px; background: var(--tone); color: var(--night); font-size: 0.75rem; font-weight: 700 }
#score { color: var(--muted-foreground); font-size: 0.85rem; white-space: nowrap }
#score b { color: white; font-size: 1.4rem; font-variant-numeric: tabular-nums; font-weight: 800 }
#match-note { grid-column: 1 / -1; color: var(--keeper); font-size: 0.85rem }
#match-note.result { color: white; font-size: 1rem; font-weight: 800 }

/* Setting up */

.peek {
  position: absolute;
  right: 10px;
  bottom: 10px;
  width: 29%;
  margin: 0;
  overflow: hidden;
  border: 2px solid var(--keeper);
  border-radius: 8px;
  box-shadow: 0 6px 20px rgb(0 0 0 / 0.45);
  pointer-events: none;
}

#peek { aspect-ratio: 5 / 3; height: auto }

figcaption {
  position: absolute;
  top: 0;
  left: 0;
  margin: 0;
  padding: 1px 8px 2px;
  border-bottom-right-radius: 6px;
  background: var(--keeper);
  color: var(--night);
  font-size: 0.7rem;
  font-weight: 700;
  letter-spacing: 0.04em;
  text-transform: uppercase;
}

.steps { display: flex; flex: 1; flex-direction: column; gap: 8px; min-height: 0 }
.steps[inert] { opacity: 0.5 }
.step { display: grid; grid-template-columns: auto 1fr; align-items: center; gap: 4px 10px }
.step + .step { padding-top: 8px; border-top: 1px solid var(--edge) }
.step > :is(p, input, canvas) { grid-column: 1 / -1; margin: 0 }
.step h2 { display: flex; align-items: center; gap: 8px; margin: 0; font-size: 1rem }
.step label { font: inherit }
.step p { color: var(--muted-foreground); font-size: 0.8rem; line-height: 1.35 }
.step output { color: var(--player); font-size: 0.85rem; font-variant-numeric: tabular-nums; text-align: end }
.step input { width: 100%; accent-color: var(--player) }

.step h2 b {
  display: grid;
  place-items: center;
  width: 20px;
  height: 20px;
  border-radius: 50%;
  background: var(--edge);
  font-size: 0.75rem;
}

.with-plan { flex: 1; grid-template: auto auto minmax(0, 1fr) / 1fr auto }
.with-plan output { grid-column: 1; text-align: start; white-space: nowrap }
.with-plan button { grid-area: 1 / 2 / span 2 }
#plan { height: 100%; border-radius: 6px }
.with-ball { grid-template-columns: 1fr 116px; align-items: start }
.with-ball > :is(p, output) { grid-column: 1; text-align: start }
#boot { grid-area: 1 / 2 / span 3; width: 116px; height: 116px }

/* The kick */

.goal { --tone: #5ce08f }
.save { --tone: var(--keeper) }
.block { --tone: #ff8589 }
.miss { --tone: #b4c0d3 }

.banner {
  position: absolute;
  inset: auto 0 12%;
  display: grid;
  justify-items: center;
  margin: 0;
  padding: 10px 0 14px;
  background: linear-gradient(90deg, transparent, rgb(7 13 24 / 0.85) 30% 70%, transparent);
  font-size: 1.1rem;
}

.banner strong {
  color: var(--tone);
  font-size: clamp(2.4rem, 7vw, 4.5rem);
  font-style: italic;
  font-weight: 900;
  line-height: 1.1;
  text-transform: uppercase;
}

@media (prefers-reduced-motion: no-preference) {
  .banner { animation: arrive 0.25s ease-out }
}

@keyframes arrive { from { opacity: 0; transform: scale(1.3) } }

/* The replay */

.replaying figure { position: relative; display: grid; grid-template-rows: minmax(0, 1fr); min-height: 0; margin: 0 }
.replaying canvas { height: 100% }
.eyes { flex: 3 }

/* The caption and the key have room of their own, so that they cover nothing in the picture. */
.replaying .guess {
  flex: 2;
  grid-template: "caption key" auto "picture picture" minmax(0, 1fr) / auto minmax(0, 1fr);
  min-height: auto;
  background: #0a1120;
}

.guess figcaption { position: static; grid-area: caption; place-self: start }
#guess { position: absolute; grid-area: picture }

#moment {
  position: absolute;
  bottom: 10px;
  left: 50%;
  width: max-content;
  max-width: 94%;
  margin: 0;
  padding: 4px 14px;
  border-radius: 16px;
  background: rgb(7 13 24 / 0.85);
  color: var(--keeper);
  font-weight: 600;
  translate: -50%;
}

#moment.hidden { color: var(--hidden) }
#moment.past { color: var(--past) }
#clock { font-size: 0.85rem; font-variant-numeric: tabular-nums; white-space: nowrap }

.timeline { display: flex; align-items: center; gap: 14px; padding: 10px 14px }
.track { position: relative; flex: 1; height: 10px; border-radius: 2px; background: var(--keeper) }
.track .hidden { position: absolute; height: 100%; background: var(--hidden) }
.track .past { position: absolute; height: 100%; background: var(--past) }

.dive {
  position: absolute;
  bottom: 0;
  padding: 0 0 11px 4px;
  border-left: 2px solid var(--dive);
  color: var(--dive);
  font-size: 0.72rem;
  font-weight: 600;
  line-height: 1;
}

/* The slider is only a thumb, whose middle runs from one end of the track to the other. */
.track input {
  position: absolute;
  inset: -13px -4px;
  width: calc(100% + 8px);
  max-width: none;
  height: 36px;
  margin: 0;
  padding: 0;
  appearance: none;
  background: none;
  cursor: pointer;
}

.track input::-webkit-slider-runnable-track { height: 24px; background: none }
.track input::-moz-range-track { background: none }
.track input::-moz-range-progress { background: none }
.track input::-moz-range-thumb { width: 8px; height: 24px; border: 0; border-radius: 4px; background: white }

.track input::-webkit-slider-thumb {
  width: 8px;
  height: 24px;
  margin: 0;
  border: 0;
  border-radius: 4px;
  appearance: none;
  background: white;
  box-shadow: 0 0 0 2px var(--panel);
}

.legend { margin: 0; padding: 0; color: var(--keeper); font-size: 0.72rem; line-height: 1.3; list-style: none }
.legend li { margin: 0 }
.legend li::before { content: "● " }
.legend .hidden { color: var(--hidden) }
.legend .past { color: var(--past) }
.timeline .legend { line-height: 1.1; white-space: nowrap }
.legend .dived { color: var(--dive) }
.legend .dived::before { content: "✕ " }
.legend :is(.truth, .untouched) { color: white }
.legend .untouched::before { content: "○ " }
.guess .legend { display: flex; flex-wrap: wrap; grid-area: key; justify-content: end; gap: 0 10px; padding: 4px 12px 0; white-space: nowrap }

/* What happened, and why */

.debrief { display: flex; flex: 1; flex-direction: column; gap: 8px; min-height: 0 }
.debrief h2 { display: flex; flex-wrap: wrap; align-items: baseline; gap: 0 10px; margin: 0; font-size: 1rem }
.debrief h2 strong { color: var(--tone); font-size: 1.8rem; font-style: italic; font-weight: 900; text-transform: uppercase }
.debrief p { margin: 0; line-height: 1.35 }
.debrief dl { display: grid; grid-template-columns: 1fr 1fr; gap: 6px; margin: 0 }
.debrief dl div { display: block; padding: 4px 10px; border-radius: 6px; background: var(--night) }
.debrief dt { color: var(--muted-foreground); font-size: 0.72rem }
.debrief dd { margin: 0; color: var(--tone, inherit); font-weight: 600; font-variant-numeric: tabular-nums }
#flight { flex: 1; border-radius: 6px }
#recipe, .changed { color: var(--muted-foreground); font-size: 0.75rem }

/* The record */

.tally { display: flex; gap: 14px; margin: 0 8px }
.tally div { display: flex; align-items: baseline; gap: 5px }
.tally dt { color: var(--muted-foreground); font-size: 0.8rem }
.tally dd { margin: 0; color: var(--tone); font-size: 1.2rem; font-weight: 800 }

.stars, .challenges span { color: #3d4c68 }
.stars .won, .challenges .won span { color: var(--keeper) }

.challenges {
  position: absolute;
  top: 10px;
  left: 10px;
  margin: 0;
  padding: 6px 12px;
  border-radius: 8px;
  background: rgb(7 13 24 / 0.78);
  font-size: 0.85rem;
  list-style: none;
  pointer-events: none;
}

.challenges li { display: flex; align-items: baseline; gap: 7px; margin: 0 }
.challenges small { color: var(--muted-foreground); font-size: 0.78rem }

.earned { display: flex; flex-wrap: wrap; gap: 6px; margin: 0; padding: 0; list-style: none }
.earned li { margin: 0; padding: 1px 10px; border-radius: 12px; background: #3a2e0c; color: var(--keeper); font-size: 0.8rem; font-weight: 600 }
.earned li::before { content: "★ " }

.source {
  position: absolute;
  top: calc(var(--scoreboard-height, 0px) + 8px);
  right: 8px;
  margin: 0;
  padding: 2px 10px;
  border-radius: 12px;
  background: var(--player);
  color: var(--night);
  font-size: 0.8rem;
  font-weight: 700;
}

.log { display: grid; grid-template-columns: minmax(0, 1fr); gap: 8px; margin-top: 20px }
.log > header { display: flex; align-items: center; justify-content: space-between }
.log h2 { margin: 0 }
.log .unreadable { margin: 0; color: var(--dive) }
.log b { color: var(--tone) }
.log td .badge { margin-inline: 4px 0 }

/* At the bottom, a toast would cover the main button. */
.toasts { --toasts-inset: 1rem 1rem auto auto }

.help { width: min(36rem, 100vw - 2rem); max-width: none }
.help h2 { outline: none }
.help .seen { color: var(--keeper) }
.help .hidden { color: var(--hidden) }
.help .feats { list-style: "★  " }
.help .feats ::marker { color: var(--keeper) }

/* Narrow windows, and phones either way up */

@media (max-width: 1000px), (max-height: 500px) and (orientation: landscape) {
  hgroup p { display: none }
  .challenges { display: flex; gap: 12px; padding: 3px 10px; font-size: 0.75rem }
  .challenges small { display: none }
  .scoreboard { gap: 0 8px; padding: 0 8px }
  .scoreboard li { padding: 1px 5px; font-size: 0.68rem }
  #match-note { font-size: 0.75rem }
}

@media (max-width: 720px), (max-height: 500px) and (orientation: landscape) {
  main { gap: 8px; padding: 8px 8px 32px }
  main > header { flex-wrap: wrap; gap: 0 2px }
  h1 { font-size: 1.3rem }
  .tally { order: 1; justify-content: space-between; width: 100%; margin: 0; padding: 0 2px }
  .choices { gap: 6px }
  .choices .segmented button { padding: 0 8px; font-size: 0.8rem }
  .play-area { display: flex; flex-direction: column; gap: 8px; height: auto }
  .stage { height: min(84vw, 80dvh) }
  .stage:has(.scoreboard) { --scoreboard-height: 4rem }
  #match-note { text-wrap: balance }
  .stage.replaying { height: min(118vw, 96dvh) }
  aside > footer { position: sticky; bottom: 0; margin: -8px 0; padding: 8px 0; background: var(--panel) }
  .peek { right: 6px; bottom: 6px; width: 36% }
  figcaption { padding: 0 5px 1px; font-size: 0.6rem }
  aside { padding: 10px }

  /* The controls go two abreast, so that they fit under the pitch. */
  .steps { display: grid; grid-template: "plan ball" 204px ". ." / 3fr 2fr; gap: 8px 12px }
  .step, .step + .step { display: flex; flex-direction: column; align-items: stretch; gap: 1px; min-width: 0; padding: 0; border: 0 }
  .step h2 { font-size: 0.9rem }
  .step output { font-size: 0.78rem; text-align: start }
  .step h2 b, .with-ball p { display: none }
  .step p { font-size: 0.72rem }
  .log { padding: 0 4px }
  .with-plan { display: grid; grid-area: plan; container-type: inline-size }
  .with-plan button { height: auto; min-height: 0; margin-bottom: 2px; padding: 0 6px; font-size: 0.75rem }
  .with-ball { grid-area: ball }
  #boot { order: 1; align-self: center; width: 124px; height: 124px; margin: auto 0 }
  .guess .legend { gap: 0 6px; padding-inline: 6px; font-size: 0.6rem }
  .timeline { gap: 10px; padding: 8px }
  #moment { bottom: 4px; font-size: 0.75rem }
  #flight { flex: none; height: 240px }
}

/* Where "Line him up" has no room beside both lines of the Screen step, it's beside its title. */
@container (max-width: 175px) {
  .with-plan button { grid-row: 1; height: 24px; margin: 0; padding: 0 4px; font-size: 0.7rem }
  .with-plan output { grid-column: 1 / -1 }
}

/* On a phone that's held sideways, the stage and the panel fill what's left under two slim rows. */

@media (max-height: 500px) and (orientation: landscape) {
  main { grid-template-rows: 32px 32px; gap: 4px; padding-top: 2px }
  main > header { flex-wrap: nowrap }
  main > header button, [role=tab] { height: 32px; min-height: 0 }
  h1 { font-size: 1.1rem; white-space: nowrap }
  .tally { order: 0; gap: 10px; width: auto }
  .choices .segmented button { min-height: 0 }
  [role=tab] { gap: 6px; padding: 0 8px; font-size: 0.78rem }

  .play-area { display: grid; grid-template-columns: minmax(0, 1fr) min(330px, 42%); gap: 6px; height: calc(100dvh - 80px) }
  .stage, .stage.replaying { height: auto }
  .stage:has(.scoreboard) { --scoreboard-height: 3.2rem }
  #score b { font-size: 1.1rem }
  #match-note { line-height: 1.1 }
  .challenges { top: 4px; left: 4px }
  .peek { width: 29% }
  .banner strong { font-size: 2.4rem }
  .replaying .guess { grid-template: "caption picture" auto "key picture" 1fr / auto minmax(0, 1fr) }
  .guess .legend { display: block; padding: 2px 6px }
  .timeline { padding: 4px 8px }

  aside { gap: 6px; padding: 6px 8px }
  aside > footer { position: static; margin: 0; padding: 0 }
  aside > footer button { flex-shrink: 1; min-height: 40px; padding: 0 10px; line-height: 1.1; white-space: normal }
  aside > footer .primary { white-space: nowrap }
  .steps { grid-template-rows: minmax(0, 1fr) auto; gap: 4px 10px }
  .step :is(p, output) { line-height: 1.15 }
  #boot { --size: min(116px, 100dvh - 262px, 14vw); flex: none; width: var(--size); height: var(--size) }
  .debrief { gap: 6px; overflow-y: auto; font-size: 0.85rem }
  .debrief h2 strong { font-size: 1.3rem }
}
