.workspace { scroll-margin-top: var(--room-for-desk) }

/* A desk that fits stays under the top bar. A taller one scrolls until its foot is in view.
   From this width, style.css puts the panel beside it. */
@media (min-width: 56rem) {
  .desk-holder { position: sticky; bottom: 0; align-self: end; min-height: min(100%, 100dvh - var(--room-for-desk)) }
  .desk-holder :global(.desk) { position: sticky; top: var(--room-for-desk) }
}
