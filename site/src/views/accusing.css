p { margin: 0; line-height: 1.2 }

.lineup { display: grid; grid-template-columns: repeat(6, minmax(0, 1fr)); gap: 12px; margin: 8px 0; padding: 0; list-style: none }
li { display: grid; gap: 4px; margin: 0 }
figure { display: grid; grid-template-rows: 5.2em auto; margin: 0; padding: .3em .3em 0; background: #fff; box-shadow: 0 1px 3px #0006 }
figcaption { margin: 0; color: var(--ink); font-size: .82em; font-weight: 700; line-height: 1.6; text-align: center }
.choose { padding: 0; font-size: 1em }
.choose[aria-pressed=true] { background: var(--highlighter); box-shadow: 0 0 0 2px var(--ink) }

#accusing { display: grid; gap: 8px; margin-bottom: 10px; padding: 8px 10px; outline: none; background: var(--manila) }
.answers { display: flex; flex-wrap: wrap; justify-content: end; gap: 8px }
.outcome { padding-left: 8px; border-left: 3px solid var(--faded-ink) }
.outcome.caught { border-color: var(--string) }
.reply { font-style: italic }

@media (max-width: 700px) {
  .lineup { gap: 3px; font-size: 12px }
  figure { grid-template-rows: 4em 2.2em; padding: 2px 2px 0 }
  figcaption { align-content: center; line-height: 1 }
  #accusing { font-size: .92rem }
}
