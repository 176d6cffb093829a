article {
  display: flex;
  flex-direction: column;
  justify-content: space-between;
  gap: .15em;
  padding: .6em .65em .5em;
  outline: none;
  rotate: var(--tilt);
  background: linear-gradient(170deg, #fffdf4, var(--paper) 60%, #f1e7cb);
  box-shadow: 1px 4px 7px #3a1d0899;
  animation: arrive .6s ease-out;
}
article.solved { background: #e3c88c }
article.cold { background: #cdd3d3 }
h2 { margin: 0; padding: 0 .6em; font: 700 1.1em/1.15 var(--typewriter); letter-spacing: -.05em; text-align: center }
p { margin: 0; line-height: 1.15 }
.plea { font-size: .93em; font-style: italic; text-align: center }
cite { color: var(--faded-ink); font-style: normal; white-space: nowrap }
cite::before { content: "– " }

ul { display: grid; gap: .1em; margin: 0; padding: 0; list-style: none }
li { display: flex; align-items: center; gap: .22em; margin: 0; padding: .12em .2em; border-radius: .3em }
li::before { content: "or"; flex: none; width: 1em; color: var(--faded-ink); font-size: .85em; font-style: italic }
li:first-child::before { content: "" }
li:hover { background: #0000000f }
li.finished { background: #cfe6c4; color: var(--good); font-weight: 700 }
.to-go { margin-left: auto; font-size: .88em; line-height: .9; text-align: right; white-space: nowrap }
li:not(.finished, .too-late) .to-go::after { content: "to go"; display: block; color: var(--faded-ink); font-size: .8em }
li.too-late { color: var(--faded-ink); font-style: italic }
li.too-late .clue:not([aria-pressed=true], :focus-visible) { opacity: .45 }

.clue {
  position: relative;
  display: flex;
  flex: none;
  align-items: center;
  gap: 0;
  width: auto;
  height: auto;
  min-height: 0;
  padding: 0;
  border: 1px solid var(--topic);
  border-radius: 2px;
  background: #fff;
  color: var(--topic);
  font-size: 1em;
  opacity: 1;
}
.clue > :global(svg:first-child) { width: 1.7em; height: 1.7em }
.clue > :global(svg:last-child) { width: 1.05em; height: 1.05em; margin: 0 .15em; stroke-width: 2.4 }
.clue[aria-disabled=true] { cursor: default }
.clue.lit { box-shadow: 0 0 0 2px var(--string) }
.clue[aria-pressed=true] { background: var(--highlighter); box-shadow: 0 0 0 2px var(--ink) }
.clue.pinned { background: var(--topic); color: #fff }
.clue.pinned::after {
  content: "✓";
  position: absolute;
  top: -.45em;
  right: -.4em;
  width: 1.3em;
  border-radius: 50%;
  background: var(--string);
  box-shadow: 0 0 0 1px #fff;
  font: 700 .62em/1.3 sans-serif;
  text-align: center;
}

.terms { display: flex; align-items: center; gap: .5em; height: 1.8em; border-top: 1px dashed #0004 }
.fee { font-size: 1.15em }
.new { padding: 0 .4em; rotate: -4deg; background: var(--highlighter); font-size: .85em; font-style: italic }
.deadline { margin-left: auto; font-size: .93em }
.urgent { padding: .1em .45em; border-radius: 2px; background: var(--string); color: #fff; font-weight: 700 }
.collect { height: 1.8em; min-height: 0; padding: 0; border: 0; background: var(--good); color: #fff; font-size: 1em; font-weight: 700; animation: beckon 1.4s 4 }

.ending { display: flex; align-items: center; gap: .75em; padding: 0 .3em }
.ending > :global(svg) { flex: none; width: 5em; height: 5em; border: .25em solid #fff; rotate: -4deg; box-shadow: 1px 2px 4px #0006 }
.stamp {
  align-self: center;
  margin-bottom: .7em;
  padding: .2em .5em;
  border: .25em double;
  border-radius: .3em;
  rotate: -4deg;
  color: #9c1015;
  font: 700 1.05em/1.1 var(--typewriter);
  text-transform: uppercase;
  animation: stamp .35s ease-in;
}
.cold .stamp { color: var(--cold) }

@keyframes arrive {
  from { transform: translateY(-1.5em) rotate(5deg); opacity: 0 }
}
@keyframes stamp {
  from { transform: scale(2.5); opacity: 0 }
}
@keyframes beckon {
  from { box-shadow: 0 0 0 0 #22633c99 }
  to { box-shadow: 0 0 0 .7em #22633c00 }
}
