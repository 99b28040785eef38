.posts { padding: 0; border: 1px solid var(--border); border-radius: var(--radius); background: var(--card); list-style: none }
.posts > li { display: grid; grid-template-columns: minmax(0, 1fr); gap: 0.375rem; padding: 0.75rem 0.875rem }
.posts > li + li { border-top: 1px solid var(--border) }

/* A quotation scrolls to these. */
.posts > li { scroll-margin-block: var(--room-for-talk) }
.posts > li:focus { background: color-mix(in srgb, var(--ring) 10%, transparent) }

.byline { --gap: 0.125rem 0.5rem; overflow-wrap: anywhere }
.words { white-space: pre-wrap }
.skeleton { height: 5rem }
