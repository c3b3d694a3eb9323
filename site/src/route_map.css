.map { display: grid; flex: 1; gap: 1rem; min-width: 0; --track: 44px; --line: 6px }
ol { margin: 0; padding: 0; list-style: none }
li { margin: 0 }
i, .turn { border: 0 solid var(--border) }
.together { border-color: var(--gilt) }
.gap { border-color: light-dark(#c62b20, #ff7a6b); border-style: dotted }
.unseen { visibility: hidden }
.track { display: flex; align-items: center }
.track i { flex: 1 }
.hall { flex: none; width: 48px; height: var(--track); padding-top: 20px; background: url(/temple.svg); color: white; font-size: 13px; font-weight: 700; line-height: 19px; text-align: center }
.temple { font: 600 .875rem/1.25 var(--font-heading); overflow-wrap: anywhere }

.gathering, .markers { display: flex; flex-wrap: wrap; align-items: center; gap: .25rem .375rem }
.marker { display: inline-flex; align-items: center; gap: .25rem; padding: 3px .375rem 3px 3px; border: 1px solid var(--border); border-radius: 1.125rem; background: var(--card); font-size: .75rem; font-weight: 600; line-height: 1.15; overflow-wrap: anywhere }
.marker.should-wait { border-color: var(--primary-text); color: var(--primary-text) }
.marker.rites { border-color: transparent; background: var(--rites); color: var(--rites-text) }
.marker.held { border-color: transparent; background: var(--held); color: var(--held-text) }

.legend { display: flex; flex-wrap: wrap; gap: .25rem 1.25rem; color: var(--muted-foreground); font-size: .75rem }
.legend span { display: inline-flex; align-items: center; gap: .375rem }
.legend i { width: 1.75rem; border-top-width: 4px }

@media (width >= 48rem) {
  /* This has as many columns as `spots_per_row`, and one at each side for the turns. */
  ol { display: grid; grid-template-columns: 2.5rem repeat(6, minmax(0, 1fr)) 2.5rem }
  .spot { display: grid; grid-row-end: span 3; grid-template: subgrid / minmax(0, 1fr) }
  .markers { grid-row: 1; flex-flow: column; justify-content: end; padding: .75rem 2px .25rem }
  .track { grid-row: 2; height: var(--track) }
  .back .track { flex-direction: row-reverse }
  .track i { border-top-width: var(--line) }
  .temple { grid-row: 3; margin: .25rem -2.5rem 0; text-align: center }
  .turn { grid-row-end: span 4; margin-block: calc((var(--track) - var(--line)) / 2); border-width: var(--line) }
  .turn:not(.back) { grid-column: -2; border-left: 0; border-radius: 0 2.5rem 2.5rem 0 }
  .turn.back { grid-column: 1; border-right: 0; border-radius: 2.5rem 0 0 2.5rem }
}

@media (width < 48rem) {
  .spot { display: grid; grid-template-columns: 48px minmax(0, 1fr); column-gap: .75rem }
  .track { grid-area: 1 / 1 / 3; flex-direction: column; min-height: 1.5rem }
  .track i { border-left-width: var(--line) }
  .track i:has(+ .hall) { flex: 0 }
  .temple { display: flex; align-items: center; min-height: var(--track) }
  .markers { grid-area: 2 / 2 }
  .markers:has(.marker) { padding-bottom: .5rem }
  .track:first-child + .markers:has(.marker)::before { content: "On the road"; color: var(--muted-foreground); font-size: .75rem }
  .turn { display: none }
}
