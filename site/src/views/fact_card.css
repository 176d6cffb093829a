.place { position: relative; --tilt: -1.5deg }
.place:nth-child(3n) { --tilt: 2deg }
.place:nth-child(4n) { --tilt: -3deg }
.place:nth-child(5n) { --tilt: 1deg }
.pin { z-index: var(--layer-fact-pin); left: 50%; top: 12% }
.tag + .pin { --pin: #b98d2c; font-size: .75em }

.fact, .tag {
  position: absolute;
  display: flex;
  flex-direction: column;
  align-items: center;
  justify-content: center;
  gap: .15em;
  width: auto;
  height: auto;
  min-height: 0;
  rotate: var(--tilt);
  transform-origin: 50% 5%;
  box-shadow: 1px 3px 5px #3a1d0880;
  font-size: 1em;
  text-align: center;
  transition: scale .15s, rotate .15s, background-color .15s;
}

.fact {
  z-index: var(--layer-fact);
  inset: 7% 5% 3%;
  padding: .5em .15em .1em;
  border-radius: 1px;
  border-top: .45em solid var(--topic);
  background: #fffdf6;
  cursor: help;
  animation: pin-up .5s ease-out;
}
.fact > :global(svg) { width: 1.9em; height: 1.9em; color: var(--topic); stroke-width: 1.7 }
.fact span { font-size: .88em; font-weight: 700; line-height: 1.05 }
.fact:hover, .fact:focus { z-index: var(--layer-pointed-fact); scale: 1.06 }

.tag {
  z-index: var(--layer-tag);
  inset: 11% 19% 22%;
  padding-top: .5em;
  border-bottom: .3em solid var(--topic);
  border-radius: 1em 1em 0 0;
  corner-shape: bevel;
  background: var(--manila);
}
.tag[aria-disabled=true] { opacity: 1; background: #e2cc9c; cursor: default }
.tag[aria-disabled=false]:hover { scale: 1.08; rotate: 0deg }
.lit > button { box-shadow: 0 0 0 2px #fff, 0 0 1em .2em #fff6c9 }
.tag[aria-pressed=true] { scale: 1.1; background: var(--highlighter); box-shadow: 0 0 0 3px var(--ink), 2px 6px 8px #0008 }
.price { font-size: 1.3em; font-weight: 700; line-height: 1 }
.gossip { display: flex; align-items: center; height: 1.1em; color: #a83c08; font-size: .9em; font-weight: 700 }
.gossip :global(svg) { width: 1em; height: 1em; fill: #f7a531 }

.clients {
  position: absolute;
  right: -.8em;
  bottom: -.7em;
  display: flex;
  align-items: center;
  padding: .15em .45em .15em .3em;
  border-radius: 1em;
  background: var(--paper);
  box-shadow: 0 1px 3px #0008;
  font-size: .85em;
  font-weight: 700;
  line-height: 1;
}
.clients :global(svg) { width: .95em; height: .95em; stroke-width: 3 }
.clients.several { background: var(--string); color: #fff }

@keyframes pin-up {
  from { transform: rotateY(90deg) scale(1.5); opacity: 0 }
}

@media (max-width: 560px) {
  .tag { inset: 11% 11% 14%; font-size: 1.15em }
  .clients { right: -.45em }
  .fact { inset-inline: 2% }
}
