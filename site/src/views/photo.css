.photo { position: relative }
button, button > :global(svg) { position: absolute; inset: 0; width: 100%; height: 100%; min-height: 0; padding: 0; border-radius: 0 }
button[aria-disabled=true] { opacity: 1; cursor: default }
.cross { background: #fff8; fill: none; stroke: #33333d; stroke-width: 2; stroke-linecap: round }
