.pages { height: 60vh; overflow: auto }
article { padding: 12px 4px; border-bottom: 1px dashed #0004 }
h3, h4 { margin: 0; font: 700 1.1rem var(--typewriter) }
.receipt { margin: 0 0 8px; color: var(--faded-ink); font-style: italic }
.known { margin: 10px 0 0; font-size: .95rem }
.gone-cold > h3 { margin-top: 16px; padding: 6px 8px; background: #cdd3d3; color: var(--cold); font-size: 1.25rem }
.missed { padding: 0 .35em; border: 1px solid; border-radius: 2px; color: var(--string); font: 700 .85em var(--typewriter) }
.out { color: var(--string) }
.in { color: var(--good) }
.balance { margin: 8px 12px 0; font-weight: 700; text-align: right }

@media (max-width: 560px) {
  .pages :global(td), .pages :global(th) { padding-inline: 6px; font-size: .9rem; white-space: normal }
}
