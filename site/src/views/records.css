.pages { height: 60vh; overflow: auto }
article { padding: 12px 4px; border-bottom: 1px dashed #0004 }
h3 { margin: 0; font: 700 1.1rem var(--typewriter) }
.receipt { margin: 0 0 8px; color: var(--faded-ink); font-style: italic }
.known { margin: 10px 0 0; font-size: .95rem }
.out { color: var(--string) }
.in { color: var(--good) }
.balance { margin: 8px 12px 0; font-weight: 700; text-align: right }

@media (max-width: 560px) {
  .pages :global(td), .pages :global(th) { padding-inline: 6px; font-size: .9rem; white-space: normal }
}
