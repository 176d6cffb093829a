ul { display: grid; gap: 8px; padding: 0; outline: none; list-style: none }
li { display: grid; grid-template-columns: auto 1fr auto; align-items: center; gap: 14px; margin: 0; padding: 12px 14px; border: 1px solid #0002; background: #fffdf6 }
li > :global(svg) { width: 38px; height: 38px; color: var(--string); stroke-width: 1.5 }
li.owned { background: #e0edd5 }
li.owned > :global(svg), strong { color: var(--good) }
h3, li p { margin: 0 }
