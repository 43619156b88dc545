.assignments { display: grid; gap: .6rem }
.assignment {
  display: flex; flex-wrap: wrap; gap: .5rem; align-items: center;
  padding: .9rem 1.25rem; color: inherit; text-decoration: none;
}
.assignment:hover { background: var(--muted) }
.assignment > div { flex: 1 1 16rem; min-width: 0; overflow-wrap: anywhere }
