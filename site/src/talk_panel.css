aside { outline: none; scroll-margin-top: var(--room-for-talk) }
.threads { display: grid; gap: 0.5rem; padding: 0; list-style: none }

.thread {
  display: grid;
  grid-template-columns: auto minmax(0, 1fr);
  gap: 0.125rem 0.625rem;
  align-items: center;
  width: 100%;
  padding: 0.75rem;
  border: 1px solid var(--border);
  border-radius: var(--radius);
  background: var(--card);
  text-align: start;
}
.thread.waiting { border: 1px dashed var(--input); background: none }
.thread:hover { border-color: var(--tone) }
.thread > :not(.pin) { grid-column: 2 }

.gist { display: -webkit-box; -webkit-box-orient: vertical; -webkit-line-clamp: 2; overflow: hidden; overflow-wrap: anywhere }
.gist.held { display: block }
.waiting .gist { color: var(--tone) }
.widened { font-size: 0.8125rem }
