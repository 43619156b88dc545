/* The whole tile stands for its radio button. */
.level input { position: absolute; inset: 0; width: 100%; height: 100%; margin: 0; opacity: 0; cursor: pointer }
label.level:hover { border-color: var(--marker) }
.level:has(:focus-visible) { outline: 2px solid var(--ring); outline-offset: 2px }

/* A radio button's message is put after its tile, and belongs below the row. */
.levels :global(.field-error) { order: 1 }
.note-field { width: 100%; min-height: 2.25rem; font-size: .875rem }
