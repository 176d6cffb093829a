nav { display: flex; gap: 6px }
button { border: 1px solid #ffffff38; background: none; color: var(--paper) }
button:hover { background: #ffffff1c }

@media (max-width: 1480px) {
  button :global(svg) { display: none }
}

@media (max-width: 1100px) {
  button { padding-inline: 6px }
}

@media (max-width: 700px) {
  nav { flex-basis: 100% }
  button { flex: auto; padding: 0 4px; font-size: .9rem; line-height: 1; white-space: normal }
}
