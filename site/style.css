@import "stet/look";

@palette { color: #b9161c; gray: warm }

:root {
  --font-sans: "Iowan Old Style", Georgia, "Liberation Serif", serif;
  --font-heading: var(--font-sans);
  --typewriter: "American Typewriter", "Courier New", "Liberation Mono", monospace;
  --font-size: 16px;
  --radius: 4px;

  --wall: #1e302a;
  --wood: #54321b;
  --ink: #2b2018;
  --faded-ink: #655442;
  --paper: #fbf5e4;
  --manila: #efd9a3;
  --brass: #ecc568;
  --string: #b9161c;
  --pencil: #24467a;
  --good: #22633c;
  --highlighter: #fff27a;
  --cold: #35546b;

  /* The page's layers, from back to front. Of two at one height, the later in the markup is in front. */
  --layer-string: 2;
  --layer-tag: 3;
  --layer-label: 3; /* The photographs and the rows' names. */
  --layer-lit-string: 4;
  --layer-fact: 5; /* In front of all the string, lit or not, so that it can be read. */
  --layer-pin: 5;
  --layer-pointed-fact: 6;
  --layer-fact-pin: 6; /* A tag's pin too. */
  --layer-desk: 10;
}

html, body { background: var(--wall); color: var(--ink) }

/* A button that takes the focus is scrolled clear of the desk. */
.board button { scroll-margin-bottom: 180px }
.has-mishap .board button { scroll-margin-bottom: 220px }

@media (max-width: 999px) {
  .board button { scroll-margin-bottom: 230px }
  .has-mishap .board button { scroll-margin-bottom: 270px }
}

@media (max-width: 700px) {
  .has-mishap .board button { scroll-margin-bottom: 300px }
}

.topic-alibi { --topic: #2c5c8f }
.topic-shed { --topic: #3c6d2c }
.topic-grudge { --topic: #7c3a80 }
.topic-shopping { --topic: #a04c10 }
.topic-past { --topic: #17696b }

.pin {
  position: absolute;
  z-index: var(--layer-pin);
  width: .85em;
  height: .85em;
  translate: -50% -50%;
  border-radius: 50%;
  background: radial-gradient(circle at 35% 30%, #fff9 0 12%, transparent 45%), var(--pin, var(--string));
  box-shadow: inset -1px -1px 2px #0007, 1px 2px 2px #0008;
  pointer-events: none;
}

/* On a picked tag or a chosen suspect, Stet's look would keep the yellow, and put the system's color
   for highlighted text on it. So they keep the other buttons' colors, and get a thick border. */
@media (forced-colors: active) {
  :is(.tag, .choose)[aria-pressed=true] { forced-color-adjust: auto; border: 4px solid Highlight; color: ButtonText }
  .tag[aria-pressed=true] { border-width: .4em }
}

@media (prefers-reduced-motion: reduce) {
  *, ::before, ::after { animation: none !important; transition: none !important }
}
