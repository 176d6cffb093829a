/* Everything on the board is sized in ems, so that it grows with the window. */
.board {
  display: grid;
  grid-template: repeat(3, 1fr) / 22% 56% 22%;
  border: .7em solid var(--wood);
  border-color: #7a4c29 #5f391e #462815 #6b4122;
  border-radius: 6px;
  background: url(/cork.svg) #bf8f58;
  box-shadow: inset 0 0 3em #3a1d0899, 0 6px 18px #0009;
  font-size: clamp(min(12px, 1.02vw), min(1.02vw, 2.1vh - 3px), 21px);
}

.village {
  position: relative;
  display: grid;
  grid-area: 1 / 2 / 4;
  grid-template: repeat(6, 1fr) / 10% repeat(6, 15%);
  min-height: 44em;
}

.corner, .topic { place-self: center; margin: 0; box-shadow: 1px 2px 4px #3a1d0880; text-align: center; line-height: 1.1 }
.corner { z-index: var(--layer-label); width: 86%; padding: .7em .2em; rotate: -6deg; background: var(--highlighter); font-size: .95em; font-style: italic }

.topic {
  z-index: var(--layer-label);
  display: grid;
  justify-items: center;
  gap: .2em;
  width: 88%;
  padding: .45em 0;
  border-radius: 2px;
  background: var(--topic);
  color: #fff;
  font-size: .9em;
  font-weight: 700;
}
.topic :global(svg) { width: 1.5em; height: 1.5em }

.suspect { position: relative }
.suspect .pin { left: 50%; top: 8% }
figure {
  position: absolute;
  z-index: var(--layer-label);
  inset: 7% 7% 0;
  display: grid;
  grid-template: minmax(0, 1fr) auto / minmax(0, 1fr);
  margin: 0;
  padding: .3em .3em 0;
  rotate: -2deg;
  background: #fff;
  box-shadow: 1px 3px 5px #3a1d0880;
}
.suspect:nth-child(odd) figure { rotate: 2.5deg }
figcaption { margin: 0; color: var(--ink); font-size: .82em; font-weight: 700; line-height: 1.6; text-align: center; white-space: nowrap }
.guilt { position: absolute; right: -.5em; bottom: 1.8em; padding: 0 .35em; rotate: -10deg; background: var(--string); color: #fff; font-size: .8em; font-weight: 700; white-space: nowrap; pointer-events: none }

/* A case's pin is in its corner nearest the middle, so that no string crosses its words. */
.cases { display: contents }
.case-place { position: relative; display: grid; grid-template-columns: minmax(0, 1fr); padding: .55em .8em; --tilt: -.8deg }
.case-place:nth-child(4n + 2), .case-place:nth-child(4n + 3) { --tilt: .9deg }
.case-place .pin { left: 93%; top: 8%; font-size: 1.15em }
.case-place:nth-child(even) .pin { left: 7% }

.caseload { display: none; justify-content: center; gap: .4em; margin: .4em 0 0; padding: 0; list-style: none }
.caseload li { margin: 0; padding: .1em .5em; background: var(--paper); box-shadow: 1px 2px 4px #3a1d0880; font-size: .9em; font-weight: 700; line-height: 1.3; white-space: nowrap }
.caseload .due { background: var(--string); color: #fff }
.caseload .ready { background: var(--good); color: #fff }

@media (max-width: 999px) {
  .board { grid-template: min-content auto auto / minmax(0, 1fr); border-width: 4px; font-size: 15px }
  .caseload { display: flex; grid-area: 1 / 1 }
  .village { grid-area: 3 / 1; min-height: 41em; margin: 0 .5em .6em 0; font-size: clamp(10px, 1.9vw, 15px) }
  .cases { display: grid; grid-area: 2 / 1; grid-auto-columns: 21em; grid-auto-flow: column; padding-block: .2em; overflow-x: auto }
  .case-place.old { order: 1 }
}

@media (max-width: 560px) {
  .corner { visibility: hidden }
  .topic span { writing-mode: vertical-rl }
  figcaption { line-height: 1; padding-block: .15em; white-space: normal; min-height: 2.3em; align-content: center }
  .guilt { right: 0; bottom: 2.3em }
}
