.guess {
  --tone: var(--soga);
  display: grid;
  place-content: center;
  margin: 18%;
  background: var(--tone);
  color: var(--background);
  font-size: 0.75rem;
  font-weight: 700;
  line-height: 1;
}

.preview { width: 9rem; margin-inline: auto }
.note p { margin-top: 0.25rem; white-space: pre-wrap; overflow-wrap: anywhere }
