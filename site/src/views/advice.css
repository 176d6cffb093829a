.note { align-self: start; padding: .9em 1.2em 1.1em; rotate: var(--tilt); background: linear-gradient(#f8e96e, #fff7a1 20%); box-shadow: 1px 4px 7px #3a1d0866 }
h3 { margin: 0; font-size: 1.2em; font-style: italic; font-weight: 700; text-align: center }
.note p { margin: .5em 0 0; font-size: 1.03em; line-height: 1.22 }
.note :global(svg) { display: inline; width: 1em; height: 1em; color: var(--string); stroke-width: 2.6 }
.flame :global(svg) { fill: #f7a531 }
.advice { display: grid; gap: 10px }
.advice h3 { text-align: start }
.mole-advice { display: grid; gap: 8px }
.mole-advice h3 { text-align: start }
.mole-advice p { margin: 0 }
