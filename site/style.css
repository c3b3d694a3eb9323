@import "stet/look";

/* Temple vermilion and gilt, on warm paper. */
@palette { color: #b3261e; gray: warm }

:root {
  --font-heading: "Iowan Old Style", Palatino, Georgia, "Noto Serif TC", serif;
  --background: light-dark(#fdf9f2, #171311);
  --gilt: light-dark(#c98f12, #dcab3c);
}

.shell > header { border-top: 4px solid var(--primary) }
.brand { min-width: 0; font-family: var(--font-heading) }
.brand img { width: 1.75rem }
.brand span { overflow: hidden; text-overflow: ellipsis; white-space: nowrap }
main.home { max-width: 58rem }
h1, h2, h3 { overflow-wrap: anywhere }

.welcome { display: grid; gap: .75rem; text-align: center }
.lanterns { display: flex; justify-content: center; align-items: start; gap: 1rem; border-top: 2px solid var(--gilt) }
.lanterns img { width: 2.25rem }
.lanterns img:nth-child(even) { width: 3rem }
.lanterns img:nth-child(3) { width: 4rem }

.sign-in { width: 100%; max-width: 24rem; margin-inline: auto }
.signed-out { visibility: hidden }
.sign-in-again { width: 26rem; border: 0; background: none; box-shadow: none }
.sign-in-again[open] { display: grid; gap: 1rem }
.sign-in-again > .row { order: -1 }
.sign-in-again::backdrop { background: var(--background) }
fieldset[name=code] { display: contents }
