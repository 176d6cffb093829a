header { display: flex; flex-wrap: wrap; align-items: center; justify-content: space-between; gap: 6px 20px; padding: 0 6px; color: var(--paper) }
h1 { margin: 0; color: inherit; font-size: 1.75rem; font-weight: 700; line-height: 1 }
h1 em { color: #ff7a6e }
hgroup { display: block }
hgroup p { margin: 0; color: #bccbb9; font-size: .85rem }

.calendar p { margin: 0 0 2px; font-weight: 700; line-height: 1.2 }
ol { display: flex; gap: 2px; margin: 0; padding: 0; list-style: none }
li { width: 20px; margin: 0; border-radius: 2px; background: var(--paper); color: var(--ink); font-size: .75rem; line-height: 20px; text-align: center; transition: background-color .5s }
li.past { background: #ffffff1c; color: #bccbb9 }
li.today { background: var(--string); color: #fff; font-weight: 700 }

dl { display: flex; gap: 22px; margin: 0 }
dl div { display: block }
dt { color: #bccbb9; font-size: .85rem; line-height: 1.1 }
dd { margin: 0; font-size: 1.9rem; font-weight: 700; line-height: 1 }
#purse { min-width: 2em; color: var(--brass); animation: jingle .5s }

@keyframes jingle {
  30% { scale: 1.3; rotate: -5deg }
}

@media (max-width: 1300px) {
  ol { display: none }
}

@media (max-width: 700px) {
  h1 { font-size: 1.45rem }
  hgroup p { display: none }
  dl { flex-basis: 100%; justify-content: space-between; gap: 8px }
  dl div { display: flex; align-items: baseline; gap: 6px }
  dd { font-size: 1.3rem }
}
