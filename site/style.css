@import "stet/look";

/* The colors are batik's: indigo and soga brown, on undyed cotton. */
@palette { color: #2f4590; gray: warm }

:root {
  --background: light-dark(#fbf7ef, #17161b);
  --font-heading: "Iowan Old Style", "Palatino Linotype", Palatino, Georgia, serif;

  /* Squares, and the lines between them. */
  --indigo: light-dark(#27386f, #a9baf2);
  --cotton: light-dark(#f3ead6, #1b1a20);
  --blank: light-dark(#ffffff, #32313a);
  --thin-line: light-dark(#ddd5c4, #45434e);
  --thick-line: light-dark(#8d8672, #858292);

  /* Threads that are waiting, threads that are open, and a patch that's being chosen. */
  --soga: light-dark(#a8500f, #f2a65a);
  --leaf: light-dark(#0b7d5e, #4fd1a5);
  --hibiscus: light-dark(#c42a5c, #ff85ab);

  /* How far from the window's edge scrolling leaves things. Each clears the top bar, which is 3.25rem
     high, and a phone's bottom bar, which is 3.5rem. They differ only in the gap that's left over.
     A square has the least, so that the arrow keys move the page no more than they must. The desk
     rests there, so it has a margin like a card's. Talk has the most, to set it off for reading. */
  --room-for-square: 4rem;
  --room-for-desk: calc(var(--room-for-square) + 0.5rem);
  --room-for-talk: calc(var(--room-for-square) + 1rem);
}

.waiting { --tone: var(--soga) }
.open { --tone: var(--leaf) }
.held { color: var(--soga) }
.note { white-space: pre-wrap }
.badge.news { background: var(--hibiscus); color: var(--card) }
.tally { display: inline-flex; align-items: center; gap: 0.25em; color: var(--tone); font-size: 0.8125rem; font-weight: 500 }

/* A thread's letter, which is the same on the board and in the list. */
.pin {
  display: inline-grid;
  place-content: center;
  min-width: 1.25rem;
  min-height: 0;
  height: 1.25rem;
  padding: 0 0.25rem;
  border-radius: 1rem;
  background: var(--tone);
  color: var(--card);
  font: 700 0.6875rem / 1 var(--font-sans);
}

/* A name, a title or a comment may have no spaces to break at. */
h1, h2, p, small { overflow-wrap: anywhere }

h1 { font-size: 2rem }
h2 { font-family: var(--font-heading); font-size: 1.25rem }
.brand { font-family: var(--font-heading); font-size: 1.125rem }

/* An artist's five links only fit a tablet's top bar without their icons. */
@media (48rem < width < 56rem) {
  .shell > header nav svg { display: none }
}

/* A wall of puzzles or drafts. Each title's link covers its whole tile. */
.tiles { display: grid; grid-template-columns: repeat(auto-fill, minmax(min(14rem, 40vw), 1fr)); gap: 1rem; padding: 0; list-style: none }
.tiles > li { position: relative; display: flex; flex-direction: column; gap: 0.25rem; padding: 1rem }
.tiles > li:hover { border-color: var(--ring) }
.tiles h2 { margin-block: 0.625rem 0 }
.tiles a { color: inherit; text-decoration: none }
.tiles a::after { content: ""; position: absolute; inset: 0 }
.tiles .news { position: absolute; top: 0.5rem; right: 0.5rem }
.tiles .row { --gap: 0.375rem 0.5rem; margin-top: 0.375rem }

/* A board or a table, and a panel that's beside it if there's room. */
.workspace { display: grid; grid-template-columns: minmax(0, 1fr); gap: 1.5rem; align-items: start }
.desk { display: grid; grid-template-columns: minmax(0, 1fr); gap: 1rem; padding: clamp(0.625rem, 2vw, 1.25rem) }
.above-board { display: grid; gap: 0.5rem; align-items: center; min-height: 2.875rem }
.desk .alert { max-width: none }
.toolbar { --gap: 0.5rem 0.25rem }
.sizes { --column-width: 6rem }

/* On a phone, the squares need every pixel. */
@media (max-width: 36rem) {
  .desk { margin-inline: -1rem; padding-inline: 0.5rem; border-inline: 0; border-radius: 0 }
}

@media (min-width: 56rem) {
  .workspace { grid-template-columns: minmax(0, 1fr) 23rem }
}

.sign-in { width: 100%; max-width: 24rem; margin-inline: auto }
.signed-out { visibility: hidden }
.sign-in-again { width: 26rem; border: 0; background: none; box-shadow: none }
.sign-in-again[open] { display: grid; gap: 1rem }
.sign-in-again > .row { order: -1 }
.sign-in-again::backdrop { background: var(--background) }
fieldset[name=code] { display: contents }
