.troupes { display: grid; grid-template-columns: repeat(auto-fit, min(24rem, 100%)); justify-content: center; align-items: start; gap: 1rem }
.place { font: 600 1.625rem/1.25 var(--font-heading); margin-bottom: .25rem }
.moves { display: grid; grid-template-columns: repeat(2, minmax(0, 1fr)); gap: .75rem }
button { height: auto; padding-block: .5rem; white-space: normal; overflow-wrap: anywhere }
.moves button { flex-direction: column; gap: .125rem; min-height: 6rem }
.moves b { font-size: 1.375rem }
.mark, .hold button { min-height: 3.25rem }
.hold { display: grid; gap: .5rem; padding: 1rem; border-radius: var(--radius); background: var(--held); color: var(--held-text) }
.hold h3 { display: flex; align-items: center; gap: .5rem; font-size: 1.25rem }
.hold button { border: 0; background: var(--held-text); color: white }
article > *, h2 { margin-block: 0 }
.mark { width: 100% }
details button { min-height: 2.75rem; text-align: start }
