.level.by-student, .level.by-teacher {
  border-color: var(--marker); box-shadow: 0 0 0 1px var(--marker); background: var(--marker-soft);
}
.pins { display: flex; flex-wrap: wrap; gap: .25rem; margin-top: auto }
.pins:not(:has(.pin)) { display: none }
.pin {
  padding: .05rem .5rem; border-radius: 1rem; background: var(--marker); color: var(--background);
  font-size: .75rem; font-weight: 600; print-color-adjust: exact;
}
.remark { padding-inline-start: .75rem; border-inline-start: 3px solid var(--marker) }
.remark b { color: var(--marker) }

/* On a phone the marks come first, since the text is already familiar. */
@media (width < 64rem) { .marks-first > .marking { order: -1 } }
