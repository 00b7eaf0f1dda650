.everyone :global(td), .everyone :global(th) { background: var(--panel) }
.everyone :global(input[type="search"]) { width: 14rem }
.link { white-space: normal; overflow-wrap: anywhere; text-align: start }
.chosen { color: var(--stamp-red); font-weight: 600 }

/* On a phone the dates wrap, so that all five columns fit. */
@container (width < 34rem) {
  .everyone :global(td), .everyone :global(th) { min-width: 0; padding-inline: 0.3rem; font-size: 0.8rem; white-space: normal }
}
