.guess {
  --tone: var(--soga);
  display: grid;
  place-content: center;
  margin: 18%;
  background: var(--tone);
  color: var(--background);
  font-size: 0.75rem;
  font-weight: 700;
  line-height: 1;
}

.preview { width: 9rem; margin-inline: auto }
.note p { margin-top: 0.25rem; white-space: pre-wrap }

/* There's room for the most numbers that a line can have, so the grid never moves under the pen. */
.desk :global(.column-clues .clue) { min-height: calc((var(--rows) + 1) * 0.6em + 1em) }
.desk :global(.row-clues .clue) { gap: 0.4em; min-width: calc((var(--columns) + 1) * (0.5ch + 0.2em) + 1em) }
