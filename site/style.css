@import "stet/look";

/* Temple vermilion and gilt, on warm paper. */
@palette { color: #b3261e; gray: warm }

:root {
  --font-heading: "Iowan Old Style", Palatino, Georgia, "Noto Serif TC", serif;
  --background: light-dark(#fdf9f2, #171311);
  --gilt: light-dark(#c98f12, #dcab3c);
  --rites: light-dark(#efe3fa, #3a2750);
  --rites-text: light-dark(#5f2a94, #dcc2f7);
  --held: #ffcf4d;
  --held-text: #2d1c00;
}

.shell > header { border-top: 4px solid var(--primary) }
/* Turning a table's page scrolls to its top, which would otherwise end up under the bar. */
html { scroll-padding-top: 4rem }
.brand { min-width: 0; font-family: var(--font-heading) }
.shell > header nav { flex-shrink: 0 }
.brand img { width: 1.75rem }
.brand span { overflow: hidden; text-overflow: ellipsis; white-space: nowrap }
main.home { max-width: 58rem }
main.home .identity small { color: inherit; font-size: inherit }
h1, h2, h3, p { overflow-wrap: anywhere }

/* Messages stack up from the foot of the window, above a phone's bottom bar. None moves the screen,
   since a marshal may be about to press a button. */
:root { --bottom-bar: 0px; --out-of-date: 0px }
:root:has(.out-of-date) { --out-of-date: 2.75rem }
.out-of-date { position: sticky; bottom: var(--bottom-bar); z-index: 5; display: flex; align-items: center; justify-content: center; min-height: var(--out-of-date); padding-inline: 1rem; background: var(--foreground); color: var(--background); font-size: .8125rem; line-height: 1.2 }
#notices, .toasts { bottom: calc(var(--bottom-bar) + var(--out-of-date) + 1rem) }

@media (width <= 48rem) {
  :root:has(.shell) { --bottom-bar: calc(3.5rem + env(safe-area-inset-bottom)) }
}

/* A name, with a line of detail under it. */
.named { display: grid; flex: 1; min-width: 0; overflow-wrap: anywhere }
.named b { font-weight: 600 }
.named small:not(.warning) { color: var(--muted-foreground) }

.expected, .logged { font-size: 1rem; overflow-wrap: anywhere }
td .expected { flex-basis: 100%; color: var(--muted-foreground); font-size: .8125rem }
.last-expected strong { color: var(--foreground) }
.named .minutes { color: var(--muted-foreground); font-size: .8125rem }
.named .planned-time { margin: 0; font-size: .8125rem }

.emblem { display: inline-grid; flex: none; place-items: center; width: 2.1em; height: 2.1em; border-radius: 50%; color: white }
.emblem svg { width: 1.2em; height: 1.2em }
.emblem.musicians { background: #1f7566 }
.emblem.performers { background: #3b4f94 }
.emblem.sedan_chair { background: #b3261e; color: #ffe29a; box-shadow: inset 0 0 0 2px var(--gilt) }

.flagged { display: flex; flex-wrap: wrap; align-items: center; gap: .25rem .5rem }
.badge.rites { background: var(--rites); color: var(--rites-text) }

.figures { display: flex; flex-wrap: wrap; gap: .75rem 2.25rem }
.figures dt { color: var(--muted-foreground); font-size: .8125rem }
.figures dt button { font-size: inherit }
.figures dd { margin: 0; font: 600 1.375rem var(--font-heading) }

.overview { display: flex; align-items: start; gap: 1.5rem }

@media (width < 70rem) {
  .overview { flex-direction: column; align-items: stretch }
}

@media (width < 36rem) {
  .figures { display: grid; grid-template-columns: 1fr 1fr; width: 100% }
}

/* The log's columns share a phone's width, so that no time is off to the side. */
.log table { width: 100%; min-width: 0; table-layout: fixed }
.log th:first-child { width: 44% }
.log td { min-width: 0; overflow-wrap: anywhere; font-variant-numeric: tabular-nums }

.plan { align-items: start }
.plan form { max-width: none }
input[role=combobox] { width: 100% }
/* It has to be plain which name goes with which address. */
[role=option] { padding-block: .5rem }
[role=option] + [role=option] { border-top: 1px solid var(--border); border-radius: 0 }
.planned { display: flex; flex: 1; align-items: center; gap: .75rem; min-width: 0 }

.welcome { display: grid; gap: .75rem; text-align: center }
.lanterns { display: flex; justify-content: center; align-items: start; gap: 1rem; border-top: 2px solid var(--gilt) }
.lanterns img { width: 2.25rem }
.lanterns img:nth-child(even) { width: 3rem }
.lanterns img:nth-child(3) { width: 4rem }

.sign-in { width: 100%; max-width: 24rem; margin-inline: auto }
.signed-out { visibility: hidden }
.sign-in-again { width: 26rem; border: 0; background: none; box-shadow: none }
.sign-in-again[open] { display: grid; gap: 1rem }
.sign-in-again > .row { order: -1 }
.sign-in-again::backdrop { background: var(--background) }
fieldset[name=code] { display: contents }
.welcome p { margin-inline: auto }
