.folder { --background: var(--paper); --card: var(--paper); --popover: var(--paper); width: min(44rem, 100vw - 16px); max-width: none; border: 0; border-top: 10px solid var(--manila); background: var(--paper); color: var(--ink) }

/* The Gazette opens by itself, so a folder stays clear of the desk's button, where a finger may still be tapping. */
.folder { bottom: 72px; max-height: calc(100dvh - 80px) }

header { display: flex; flex-wrap: nowrap; align-items: center; justify-content: space-between }
h2 { margin: 0; font: 700 1.4rem var(--typewriter) }

/* The click that was dropped may have been far down a folder that scrolls. A folder is in front of all
   the page's layers, so this z-index only counts within it. */
.mishaps { position: sticky; z-index: 1; top: 0; padding: 4px 8px; border: 1px solid var(--string); background: #fffdf6 }
.mishaps p { margin: 0; color: var(--string); font-weight: 700; line-height: 1.2 }

/* A button that takes the focus is scrolled clear of the message. */
.folder:has(.mishaps) { scroll-padding-top: 88px }

@media (max-width: 560px) {
  .folder { padding: 14px }
  h2 { font-size: 1.15rem }
}
