.class-cards { display: grid; gap: 1rem; grid-template-columns: repeat(auto-fill, minmax(min(18rem, 100%), 1fr)) }
.class-card {
  display: grid; gap: .5rem; align-content: start; justify-items: start;
  border-top: 4px solid var(--primary); color: inherit; text-decoration: none; overflow-wrap: anywhere;
}
.class-card:hover { background: var(--muted) }
.class-card h2 { font-size: 1.35rem }
