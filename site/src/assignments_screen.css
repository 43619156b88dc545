.assignments { display: grid; gap: .6rem }
.assignment {
  display: flex; flex-wrap: wrap; gap: .5rem; align-items: center;
  padding: .9rem 1.25rem; color: inherit; text-decoration: none;
}
.assignment:hover { background: var(--muted) }
.assignment h2 { margin: 0; font: 600 1.2rem/1.3 var(--font-heading) }
.assignment > div { flex: 1 1 16rem; min-width: 0; overflow-wrap: anywhere }
