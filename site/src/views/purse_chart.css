figure { margin: 0 0 14px }
svg { display: block; width: 100% }
text { fill: var(--faded-ink); font-size: 12px }
polyline { fill: none; stroke-linejoin: round }
circle { fill: var(--string) }
.rule { stroke: #0002 }
.yours { stroke: var(--string); stroke-width: 2.5 }
.theirs { stroke: var(--ink); stroke-width: 1.5; stroke-dasharray: 5 4 }
figcaption { font-style: italic; text-align: center }
b { color: var(--string) }

@media (max-width: 560px) {
  text { font-size: 17px }
}
