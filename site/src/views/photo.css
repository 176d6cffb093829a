.photo { position: relative }
button, button > :global(svg) { position: absolute; inset: 0; width: 100%; height: 100%; min-height: 0; padding: 0; border-radius: 0 }
button[aria-disabled=true] { opacity: 1; cursor: default }
.cross { background: #fff8; fill: none; stroke: #33333d; stroke-width: 2; stroke-linecap: round }

.outcome-stamp {
  position: absolute;
  top: 32%;
  left: 50%;
  padding: .1em .25em;
  translate: -50% -50%;
  rotate: -12deg;
  border: 1px solid #fff;
  background: var(--good);
  color: #fff;
  font-size: .9em;
  font-weight: 700;
  line-height: 1.1;
  white-space: nowrap;
  pointer-events: none;
}
.outcome-stamp.caught { background: var(--ink); color: var(--brass) }
