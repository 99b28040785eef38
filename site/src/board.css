.board {
  --largest-square: clamp(1.625rem, (100dvh - 25rem) / var(--rows), 3.5rem);
  display: grid;
  grid-template:
    ". columns" auto
    "rows squares" auto / max-content minmax(0, calc(var(--columns) * var(--largest-square)));
  justify-content: center;
  user-select: none;
  -webkit-user-select: none;
}

.column-clues, .row-clues, .squares, .overlay { display: grid }
.column-clues, .squares, .overlay { grid-template-columns: repeat(var(--columns), minmax(0, 1fr)) }
.row-clues, .squares, .overlay { grid-template-rows: repeat(var(--rows), minmax(0, 1fr)) }
.column-clues { grid-area: columns }
.row-clues { grid-area: rows }
.squares { grid-area: squares; outline: 2px solid var(--thick-line); touch-action: pinch-zoom }
.overlay { grid-area: squares; pointer-events: none; isolation: isolate }

.clue {
  display: flex;
  align-items: center;
  justify-content: end;
  font-size: clamp(0.6875rem, 3vw, 0.875rem);
  font-weight: 600;
  font-variant-numeric: tabular-nums;
  line-height: 1.2;
}
.column-clues .clue { flex-direction: column; padding-block: 0.2em 0.8em; border-radius: 4px 4px 0 0 }
.row-clues .clue { gap: clamp(0.45em, 1vw, 0.7em); padding-inline: 0.3em 0.8em; border-radius: 4px 0 0 4px }
/* This tells 11 from 1 1. */
.two-digits { letter-spacing: -0.06em; text-decoration: underline; text-underline-offset: 0.15em }
.clue.matched { color: var(--muted-foreground); font-weight: 400 }
.board:focus-within .clue.current { background: var(--selected) }

.square {
  display: block;
  width: 100%;
  min-width: 0;
  min-height: 0;
  aspect-ratio: 1;
  padding: 0;
  border: solid var(--thin-line);
  border-width: 1px 0 0 1px;
  border-radius: 0;
  background: var(--blank);
  transition: none;
  forced-color-adjust: none;
  print-color-adjust: exact;
}
.square[data-mark=filled] { background: var(--indigo); border-color: color-mix(in srgb, var(--indigo) 80%, var(--blank)) }
.square[data-mark=empty] {
  --stroke: transparent calc(50% - 1px), var(--thick-line) 50%, transparent calc(50% + 1px);
  background:
    linear-gradient(45deg, var(--stroke)) center / 30% 30% no-repeat,
    linear-gradient(-45deg, var(--stroke)) center / 30% 30% no-repeat
    var(--cotton);
}
.picture .square[data-mark=empty] { background: var(--cotton) }
.square.after-five-columns { border-left-color: var(--thick-line) }
.square.after-five-rows { border-top-color: var(--thick-line) }
.square:focus-visible { outline: 3px solid var(--hibiscus); outline-offset: -3px }

/* The keyboard's square is kept clear of the bar at the top, and of a phone's at the bottom. */
.square { scroll-margin-block: var(--room-for-square) 0.25rem }
@media (width <= 48rem) {
  .square { scroll-margin-bottom: var(--room-for-square) }
}

@media (hover: hover) {
  .square:hover { box-shadow: inset 0 0 0 2px var(--ring) }
}

.frame { position: relative; border: 2px solid var(--tone); border-radius: 5px }
