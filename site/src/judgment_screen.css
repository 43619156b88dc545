.summary { font: 600 1.35rem/1.3 var(--font-heading) }
.figures { display: grid; align-self: stretch; gap: 0 }
.figures > div { display: grid; align-content: center; gap: .2rem; padding-block: .75rem }
.figures > div + div { border-top: 1px solid var(--border) }
.figures dt { color: var(--muted-foreground); font-weight: 400 }
.figures dd { margin: 0; font: 600 1.875rem var(--font-heading) }
