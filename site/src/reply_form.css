/* Choosing a comment scrolls to this, and the bars at the window's top and bottom mustn't cover it. */
#reply-form { scroll-margin-block: 5rem }

.answering { flex-wrap: nowrap; overflow-wrap: anywhere }
.answering button { flex: none }
