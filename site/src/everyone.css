.everyone :global(td) { white-space: nowrap }
.everyone :global(input[type="search"]) { width: 14rem }
.chosen { color: var(--stamp-red); font-weight: 600 }
