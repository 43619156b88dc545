.join-code {
  padding: .75rem; border-radius: var(--radius); background: var(--selected); color: var(--primary-text);
  font: 600 1.75rem ui-monospace, monospace; letter-spacing: .08em; text-align: center; user-select: all;
}
