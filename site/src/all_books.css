.all-books { scroll-margin-top: 1rem; outline: none; --row-background: var(--panel) }
.all-books :global(td), .all-books :global(th) { background: var(--panel) }
.link { white-space: normal; overflow-wrap: anywhere; text-align: start }
.link[aria-current="true"] { color: var(--stamp-red); font-weight: 600 }
