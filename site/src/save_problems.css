/* The scroll margin keeps it clear of the bars at the top and, on a phone, the bottom. */
#device-choice {
  gap: .5rem; padding: .75rem 1rem; scroll-margin-block: 5rem;
  border: 1px solid var(--warning); border-radius: var(--radius); background: var(--warning-soft);
}
#device-choice blockquote { max-height: 8rem; margin: 0; overflow-y: auto; color: inherit }

.refused-text { gap: .75rem }
.refused-text blockquote { max-height: 16rem; margin: 0; overflow-y: auto }
