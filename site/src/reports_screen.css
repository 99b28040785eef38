main { outline: none }
.case { display: grid; grid-template-columns: minmax(0, 1fr); gap: 1rem 1.5rem; align-items: start; overflow-wrap: anywhere }
figure { display: grid; grid-template-columns: 8rem minmax(0, 1fr); gap: 0.75rem 1rem; align-items: center; margin: 0 }
figcaption { display: grid; gap: 0.375rem; font-size: 0.8125rem }
figcaption span { padding-inline-start: 0.5rem }
.patch-key { border-inline-start: 4px dashed var(--leaf) }
.hold-key { border-inline-start: 4px solid var(--hibiscus) }
blockquote { white-space: pre-wrap; color: inherit }

@media (min-width: 44rem) {
  .case { grid-template-columns: 13rem minmax(0, 1fr) }
  figure { grid-template-columns: minmax(0, 1fr) }
}
