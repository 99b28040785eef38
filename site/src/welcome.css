main { display: grid; gap: 2rem 4rem; place-content: center; align-items: center; min-height: 100dvh; padding: 1.5rem }
h1 { color: var(--indigo); font-size: clamp(2rem, 5vw, 2.75rem); line-height: 1.1 }
.lead { color: var(--muted-foreground); font-size: 1.0625rem }
.example { display: none; grid-template-columns: 13rem 1fr; gap: 1.5rem; align-items: center; margin-top: 1rem }

.bubble { padding: 0.75rem 1rem; border: 2px solid var(--tone); border-radius: 1rem 1rem 1rem 0.125rem; background: var(--card) }
.bubble.waiting { border-style: dashed; color: var(--tone) }

@media (min-width: 56rem) {
  main { grid-template-columns: minmax(0, 32rem) 24rem }
  .example { display: grid }
}
