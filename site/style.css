@import "stet/look";

@palette { color: #5b45b0; gray: warm }

:root {
  --radius: 10px;
  --font-heading: "Iowan Old Style", Charter, "Palatino Linotype", Georgia, serif;
}

/* Each side marks in an ink of its own. */
.by-student { --marker: var(--primary-text); --marker-soft: var(--selected) }
.by-teacher { --marker: var(--success); --marker-soft: var(--success-soft) }

/* Neither direction is worse than the other, so they aren't red and green. */
.over { --gap-mark: light-dark(#d9771c, #f0a04b); --gap-text: light-dark(#8f4700, #ffc489) }
.under { --gap-mark: light-dark(#2383c4, #5fb2ea); --gap-text: light-dark(#0d5b91, #a3d5fa) }
.badge:is(.over, .under) {
  background: color-mix(in srgb, var(--gap-mark) 16%, transparent); color: var(--gap-text);
}

/* The work lies beside its marks, and stays in view while those scroll. */
.desk { display: grid; gap: 2rem; grid-template-columns: minmax(0, 1fr); align-items: start; max-width: none }
@media screen and (min-width: 64rem) {
  .desk { grid-template-columns: minmax(0, 4fr) minmax(0, 5fr) }
  .paper { position: sticky; top: 5rem; max-height: calc(100dvh - 6rem); overflow-y: auto }
}
.marking { gap: 1.5rem; max-width: none }
.work-text { font: 1.0625rem/1.65 var(--font-heading) }
.work-text mark { background: light-dark(#fdeea8, #5a4a12); color: inherit; print-color-adjust: exact }
textarea.work-text { width: 100%; min-height: 24rem; max-height: 60dvh }
.save-status { min-height: 1lh; margin: 0 }

/* A main column with a narrow one beside it, or below it on a phone. */
.with-aside { display: grid; gap: 2rem; grid-template-columns: minmax(0, 1fr); align-items: start }
@media (min-width: 56rem) { .with-aside { grid-template-columns: minmax(0, 1fr) 20rem } }

/* A quality's levels sit side by side where there's room, and otherwise one above another. */
.quality { display: grid; gap: .6rem; container-type: inline-size; break-inside: avoid }
.levels { display: flex; flex-wrap: wrap; gap: .5rem }
.levels > * { flex: 1 1 100%; min-width: 0; margin: 0 }
@container (min-width: 30rem) { .levels:not(:has(> :nth-of-type(5))) > :is(div, label) { flex-basis: 0 } }
@container (min-width: 48rem) { .levels > :is(div, label) { flex-basis: 0 } }
.level {
  position: relative; display: flex; flex-direction: column; gap: .3rem; align-items: stretch;
  padding: .65rem .75rem; border: 1px solid var(--border); border-radius: var(--radius);
  background: var(--card); overflow-wrap: anywhere;
}
.level:is(.chosen, .by-student, .by-teacher, :has(:checked)) {
  border-color: var(--marker); box-shadow: 0 0 0 1px var(--marker); background: var(--marker-soft);
}
.pins { display: flex; flex-wrap: wrap; gap: .25rem; margin-top: auto }
.pins:not(:has(.pin)) { display: none }
.pin {
  padding: .05rem .5rem; border-radius: 1rem; background: var(--marker); color: var(--background);
  font-size: .75rem; font-weight: 600; print-color-adjust: exact;
}
.level-name { font-size: .875rem; font-weight: 600 }
.level-name b { color: var(--primary-text); margin-inline-end: .15rem }
.level-description { font-size: .8125rem; font-weight: 400; line-height: 1.4; color: var(--muted-foreground) }

/* Text that someone typed keeps its line breaks. */
.written { white-space: pre-wrap; overflow-wrap: anywhere }
.instructions { max-width: 46rem; font-size: 1rem }

main.flow > :is(form, .stats, .desk, .quality, .with-aside, .card, .row) { margin-top: 1.75rem }
@media screen { .pin-first { max-height: 75dvh } }

/* An address has no spaces to wrap at. */
td.wrap { overflow-wrap: anywhere }

/* Headings wrap upward from one line, so a plain one gets the room that a sorting button has. */
.wrap-headings thead :is(th, th *) { white-space: normal; vertical-align: bottom }
.wrap-headings thead th > button { height: auto; padding-block: .3rem; border-block-width: 0 }
.pin-first thead th > span { display: inline-block; margin-block: .3rem }

/* An upright tablet gets a laptop's layout, so a teacher's five links give up their spare room. */
@media (48rem < width < 64rem) {
  .shell:has(nav > :nth-child(5)) {
    > :is(header, main) { padding-inline: 1rem }
    > header { column-gap: .75rem }
    nav a { padding-inline: .5rem; font-size: .875rem }
    nav svg { display: none }
  }
}

/* A phone's bar would cover a refusal at the end of a long form. */
.form-error { scroll-margin-bottom: 5rem }

dialog.roomy { width: 38rem }
.person { display: flex; gap: .6rem; align-items: center; padding-block: .25rem }
.unsaved { flex-wrap: wrap }
.short-form { max-width: 28rem }

/* A draft whose form has gone follows the screen, which mustn't push it out of sight. */
.shell { min-height: 0 }
.leftovers { max-width: 53rem; margin-inline: auto; padding-inline: 1rem }

.app-name { display: flex; gap: .5rem; align-items: center; color: var(--primary-text); font: 600 1.2rem var(--font-heading) }
.sign-in { width: 100%; max-width: 24rem; margin-inline: auto }
.signed-out { visibility: hidden }
.sign-in-again { width: 26rem; border: 0; background: none; box-shadow: none }
.sign-in-again[open] { display: grid; gap: 1rem }
.sign-in-again > :is(p, button) { margin: 0 }
.sign-in-again::backdrop { background: var(--background) }
/* Notices move into the open dialog, and one may quote what was typed. */
.sign-in-again #notices { display: none }
fieldset[name=code] { display: contents }
