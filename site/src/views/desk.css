.desk {
  position: sticky;
  z-index: var(--layer-desk);
  bottom: 0;
  display: flex;
  align-items: center;
  gap: 14px;
  margin: 0 -12px;
  padding: 8px 18px;
  border-top: 3px solid #7a4c29;
  background: linear-gradient(var(--wood), #3d2312);
  box-shadow: 0 -4px 12px #0006;
}

.notepad {
  display: flex;
  flex: 1;
  flex-wrap: wrap;
  align-content: center;
  align-items: center;
  justify-content: space-between;
  gap: 2px 12px;
  min-height: 68px;
  padding: 3px 12px 3px 38px;
  border-radius: 2px;
  outline: none;
  background: linear-gradient(90deg, transparent 24px, #e39a94 0 26px, transparent 0) var(--paper);
}
.notepad > div { flex: 1 }
h2 { margin: 0; font-size: 1.2rem; font-weight: 700; line-height: 1.2 }
p { margin: 0; line-height: 1.2 }
.solves { color: var(--good) }
.short { color: var(--string) }
.tip-off-news { color: var(--pencil); font-style: italic; line-height: 1.2 }
.mishap { flex-basis: 100%; color: var(--string); font-weight: 700 }

.notes { margin: 0; padding: 0; font: 700 .92rem/1.3 var(--typewriter); list-style: none }
.notes li { margin: 0; animation: type-out .9s steps(40) }

button { flex: none; height: 52px; padding: 0 22px; font-size: 1.15rem; font-weight: 700 }
#end-day { align-self: end; width: 196px; margin-bottom: 8px; padding: 0; border: 1px solid #ffffff55; background: #0003; color: var(--paper); line-height: 1.1 }
#end-day:hover { background: #0006 }
#end-day.due { background: var(--brass); color: var(--ink) }
#end-day small { display: block; color: inherit; font-size: .82rem; font-weight: 400 }

@keyframes type-out {
  from { clip-path: inset(0 100% 0 0) }
  to { clip-path: inset(0) }
}

@media (max-width: 700px) {
  .desk { flex-wrap: wrap; gap: 6px; margin: 0 -4px; padding: 6px }
  .notepad { flex-basis: 100%; min-height: 76px; padding: 3px 10px; background: var(--paper); font-size: .88rem }
  h2 { font-size: 1rem }
  .notes { font: .88rem/1.15 var(--font-sans) }
  button { height: 44px; padding: 0 12px; font-size: 1rem }
  #end-day { width: 100%; height: 40px; margin: 0 }
  #end-day small { display: inline }
}
