/* Equal columns would cut off dates and statuses, so each takes what it needs, and wraps if it must. */
.hand-ins :global(table) { table-layout: auto; min-width: 0 }
.hand-ins :global(thead th > button) { text-align: inherit }
.person { min-width: 9rem; white-space: normal; overflow-wrap: anywhere }
.when { display: block; min-width: 7rem; white-space: normal; text-wrap: balance }

/* A phone's cards need their padding, which is where they put each heading. */
@media (width > 48rem) {
  .hand-ins :global(:is(th, td) + :is(th, td)) { padding-inline-start: .5rem }
}

/* An upright tablet has all of a laptop's columns, so they give up their spare room. */
@media (48rem < width < 68rem) {
  .hand-ins :global(table) { font-size: .875rem }
  .hand-ins :global(:is(th, td):not(:last-child)) { padding-inline-end: .25rem }
  .hand-ins :global(th:last-child) { width: 7rem }
  .hand-ins :global(td button) {
    height: auto; margin-block: .25rem; padding-block: .4rem; line-height: 1.2; white-space: normal;
  }
  .person :global(.avatar) { display: none }
  .person, .when { min-width: 5.5rem }
  .hand-ins .status { white-space: normal }
  .hand-ins small { display: block; white-space: normal; text-wrap: balance }
}
