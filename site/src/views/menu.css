nav { display: flex; gap: 6px }
button { border: 1px solid #ffffff38; background: none; color: var(--paper) }
button:hover { background: #ffffff1c }
