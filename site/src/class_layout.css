.crumbs { display: flex; gap: .5rem; font-size: .875rem; color: var(--muted-foreground) }
.crumbs a { color: inherit; text-decoration: none }
.crumbs a:hover { text-decoration: underline }
