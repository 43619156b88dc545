.remark { padding-inline-start: .75rem; border-inline-start: 3px solid var(--marker) }
.remark b { color: var(--marker) }

/* On a phone the marks come first, since the text is already familiar. */
@media (width < 64rem) { .marks-first > .marking { order: -1 } }

.earlier-attempts :is(.stats, .desk) { margin-block: 1.25rem }
