/* Choosing a comment scrolls to this. */
#reply-form { scroll-margin-block: var(--room-for-talk) }

.answering { flex-wrap: nowrap; overflow-wrap: anywhere }
.answering button { flex: none }
