.all-books { scroll-margin-top: 1rem; outline: none; --row-background: var(--panel) }
.all-books :global(td), .all-books :global(th) { min-width: 0; background: var(--panel); white-space: normal }
.all-books :global(td:has(.buy)) { padding-block: 0.4rem }
.link { white-space: normal; overflow-wrap: anywhere; text-align: start }
.link[aria-current="true"] { color: var(--stamp-red); font-weight: 600 }
.buy { display: flex; flex-wrap: wrap; gap: 0.25rem 0.75rem; align-items: center; justify-content: space-between }
p { margin: 0 0 0.75rem }

/* Books are easiest to compare in rows, so the table tightens up until a phone makes cards of it. */
@media (width >= 40rem) {
  .all-books :global(th), .all-books :global(th *) { white-space: normal }
  .link { min-width: 4.5rem }

  @container (width < 54rem) {
    .all-books :global(td), .all-books :global(th) { padding-inline: 0.3rem; font-size: 0.8rem }
    .buy { min-width: 5.5rem }
    .buy button { max-width: 100%; height: auto; padding-block: 0.2rem; white-space: normal }
  }
}
