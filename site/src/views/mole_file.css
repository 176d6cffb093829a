p { margin: 0 }
#tip-off-count { margin-bottom: 8px; line-height: 1.2 }
ul { margin: 0; padding: 0; list-style: none }
li { margin: 0; line-height: 1.15 }

.evidence { display: grid; grid-template-columns: 1fr 1fr; align-items: start; gap: 6px 14px; padding: 8px 0; border-top: 1px dashed #0004 }
h3 { display: flex; grid-column: 1 / -1; align-items: center; gap: 6px; margin: 0; color: var(--topic); font: 700 1.1rem var(--typewriter) }
.tip-offs { display: grid; gap: 6px; color: var(--pencil); font-size: .95rem; font-style: italic }
.cards { display: grid; grid-template-columns: 1fr 1fr; gap: 4px }
.nothing { grid-column: 1 / -1; color: var(--faded-ink); font-size: .95rem; font-style: italic }

.known { display: flex; align-items: center; gap: 5px; padding: 3px; border-left: 3px solid var(--topic); background: #fffdf6; box-shadow: 0 1px 2px #0004 }
.known > :global(svg) { flex: none; width: 30px; height: 30px }
.known p { font-size: .82rem; line-height: 1.1 }
small { display: block; color: var(--faded-ink); font-size: .75rem; line-height: 1.1 }

@media (max-width: 560px) {
  .evidence { grid-template-columns: 1fr }
}
