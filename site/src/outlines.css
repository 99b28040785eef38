/* The pale ring keeps an outline visible over filled squares. */
.outline, .chosen { box-shadow: 0 0 0 1px var(--card), inset 0 0 0 1px var(--card) }
.outline.waiting { border-style: dashed }
.chosen { --tone: var(--hibiscus) }

.outline[data-singled-out], div.chosen {
  z-index: 1;
  border-width: 4px;
  margin: -2px;
  background: color-mix(in srgb, var(--tone) 14%, transparent);
}

.pin {
  position: absolute;
  z-index: 2;
  top: -0.75rem;
  left: min(var(--place) * 1.25rem - 0.75rem, 100% - 0.5rem);
  box-shadow: 0 0 0 1.5px var(--card);
}

/* A finger would hit a pin when it meant the square beneath. */
@media (pointer: fine) {
  .pin { pointer-events: auto }
}

@media (max-width: 36rem) {
  .pin { scale: 0.75 }
}
