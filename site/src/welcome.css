.welcome {
  display: grid; gap: 2rem 5rem; align-content: center;
  max-width: 64rem; min-height: 100dvh; margin-inline: auto; padding: 2rem 1.25rem;
}
h1 { font-size: clamp(2rem, 5vw, 3rem); line-height: 1.1 }
.lead { font-size: 1.1rem; color: var(--muted-foreground) }

@media (min-width: 56rem) {
  .welcome { grid-template-columns: 1fr 23rem }
  .form { grid-row: span 2; align-self: center }
}
