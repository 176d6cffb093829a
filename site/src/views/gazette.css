hgroup { padding: 10px 0; border-block: 4px double var(--ink); text-align: center }
h3 { margin: 0; font-size: clamp(1.4rem, 4vw, 2.1rem); font-weight: 900; line-height: 1.05; text-transform: uppercase }
hgroup p { margin: 2px 0 0; font-style: italic }
.figures { display: grid; grid-template-columns: repeat(auto-fit, minmax(8rem, 1fr)); gap: 6px; text-align: center }
.figures div { display: block }
dd { margin: 0; font-size: 1.7rem; font-weight: 700; line-height: 1.1 }
.stories { display: grid; grid-template-columns: repeat(auto-fit, minmax(16rem, 1fr)); align-items: center; gap: 10px 24px }
.stories p { margin: 0; line-height: 1.2 }
#mole-story { grid-column: 1 / -1 }
#cold-warning { display: flex; align-items: center; justify-content: space-between; gap: 8px }
#cold-warning p { margin: 0; color: var(--cold); font-weight: 700; line-height: 1.2 }
#cold-warning button { flex: none }
footer { display: flex; flex-wrap: wrap; justify-content: end; gap: 8px }
#cold-warning + footer { margin-top: 0 }
