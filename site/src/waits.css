.waits { display: grid; flex: 0 0 17.5rem; gap: .75rem; order: 1 }
.waits > h2, .waits > .acknowledged, .waits > .not-held { margin-block: 0 }
.waits > :global(.row) { margin-bottom: .5rem }
.waits > :global(.row > button) { flex: 1 0 auto }
.wait { display: grid; grid-template-columns: auto 1fr; gap: .375rem .75rem; margin: 0; padding: 1rem }
.wait > :global(*) { grid-column: 2; margin: 0 }
.wait > :global(.emblem) { grid-area: 1 / 1 / 3 }
.wait h3 { font: 600 1rem/1.3 var(--font-sans) }
.wait p:not(.success) { color: var(--muted-foreground) }
.wait button { justify-self: start; margin-top: .375rem }
.wait.suggested { border-color: var(--primary) }
.wait.held { border-color: var(--gilt) }

/* At this width, style.css puts the board's overview in one column. */
@media (width < 70rem) {
  .waits { flex: none; order: 0 }
}
