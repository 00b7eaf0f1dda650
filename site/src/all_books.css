.all-books { scroll-margin-top: 1rem; outline: none; --row-background: var(--panel) }
.all-books :global(td), .all-books :global(th) { background: var(--panel) }
.all-books :global(td:has(.buy)) { padding-block: 0.4rem }
.link { white-space: normal; overflow-wrap: anywhere; text-align: start }
.link[aria-current="true"] { color: var(--stamp-red); font-weight: 600 }
.buy { display: flex; flex-wrap: wrap; gap: 0.25rem 0.75rem; align-items: center; justify-content: space-between }
p { margin: 0 0 0.75rem }
