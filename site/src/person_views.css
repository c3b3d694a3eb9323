.identity { display: grid; grid-template-columns: minmax(0, 1fr); justify-items: start; gap: .125rem; min-width: 0; max-width: 30rem; white-space: normal; overflow-wrap: anywhere }
:global(label) + .identity { margin-top: .375rem }
/* Some characters don't wrap, and some pile up over the next line. */
small { max-width: 100%; overflow: clip; white-space: normal }
.address { display: flex; align-items: center; gap: .375rem; padding: 0 .375rem; border: 1px solid var(--border); border-radius: .25rem; background: var(--muted); color: var(--foreground); font: .8125rem/1.5 ui-monospace, monospace }
