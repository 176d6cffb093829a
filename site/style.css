@import "stet/look";

@palette { color: #b9161c; gray: warm }

:root {
  --font-sans: "Iowan Old Style", Georgia, "Liberation Serif", serif;
  --font-heading: var(--font-sans);
  --typewriter: "American Typewriter", "Courier New", "Liberation Mono", monospace;
  --font-size: 16px;
  --radius: 4px;

  --wall: #1e302a;
  --wood: #54321b;
  --ink: #2b2018;
  --faded-ink: #655442;
  --paper: #fbf5e4;
  --manila: #efd9a3;
  --brass: #ecc568;
  --string: #b9161c;
  --pencil: #24467a;
  --good: #22633c;
}

html, body { background: var(--wall); color: var(--ink) }

/* A button that takes the focus is scrolled clear of the desk. */
.board button { scroll-margin-bottom: 180px }
.has-mishap .board button { scroll-margin-bottom: 220px }

@media (max-width: 999px) {
  .board button { scroll-margin-bottom: 230px }
  .has-mishap .board button { scroll-margin-bottom: 270px }
}

@media (max-width: 700px) {
  .has-mishap .board button { scroll-margin-bottom: 300px }
}

.topic-alibi { --topic: #2c5c8f }
.topic-shed { --topic: #3c6d2c }
.topic-grudge { --topic: #7c3a80 }
.topic-shopping { --topic: #a04c10 }
.topic-past { --topic: #17696b }

.pin {
  position: absolute;
  z-index: 5;
  width: .85em;
  height: .85em;
  translate: -50% -50%;
  border-radius: 50%;
  background: radial-gradient(circle at 35% 30%, #fff9 0 12%, transparent 45%), var(--pin, var(--string));
  box-shadow: inset -1px -1px 2px #0007, 1px 2px 2px #0008;
  pointer-events: none;
}

@media (prefers-reduced-motion: reduce) {
  *, ::before, ::after { animation: none !important; transition: none !important }
}
