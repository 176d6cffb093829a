svg { position: absolute; inset: 0; width: 100%; height: 100%; overflow: visible; fill: none; stroke-linecap: round; pointer-events: none }
.string { z-index: var(--layer-string); transition: opacity .2s }
.string.dimmed { opacity: .5 }
.lit { z-index: var(--layer-lit-string) }

.yarn { stroke: var(--string); stroke-width: 2 }
.shadow { stroke: #2a120440; stroke-width: 2.5; transform: translate(1px, 3px) }
.string :is(.taut, .solved) path { stroke-dasharray: 1; animation: unwind .9s ease-in-out }
.taut .yarn { stroke: #d92b25; stroke-width: 1.5 }
.loose .yarn { stroke: #a30f15; stroke-width: 1.3; stroke-dasharray: 7 3; opacity: .8 }
.lit .yarn { stroke: #d6141b; stroke-width: 3 }
.lit .loose .yarn { stroke: var(--string); stroke-width: 2.2; stroke-dasharray: 6 6; opacity: 1 }

@keyframes unwind {
  from { stroke-dashoffset: 1 }
}

/* On a narrow screen the cases move away from the board, and only solved cases have string. */
@media (max-width: 999px) {
  .loose, .taut { display: none }
  .yarn { stroke-width: 3 }
}
