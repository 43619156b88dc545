@import "stet/look";

@palette { color: #5b45b0; gray: warm }

:root {
  --radius: 10px;
  --font-heading: "Iowan Old Style", Charter, "Palatino Linotype", Georgia, serif;
}

/* A main column with a narrow one beside it, or below it on a phone. */
.with-aside { display: grid; gap: 2rem; grid-template-columns: minmax(0, 1fr); align-items: start }
@media (min-width: 56rem) { .with-aside { grid-template-columns: minmax(0, 1fr) 20rem } }

.person { display: inline-flex; gap: .6rem; align-items: center }
.short-form { max-width: 28rem }

.sign-in { width: 100%; max-width: 24rem; margin-inline: auto }
.signed-out { visibility: hidden }
.sign-in-again { width: 26rem; border: 0; background: none; box-shadow: none }
.sign-in-again[open] { display: grid; gap: 1rem }
.sign-in-again > .row { order: -1 }
.sign-in-again::backdrop { background: var(--background) }
fieldset[name=code] { display: contents }
