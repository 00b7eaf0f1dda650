.queue { max-height: max(14rem, 100dvh - 26rem); overflow-y: auto; gap: 0 }
.queue :global(li) { padding: 0; gap: 0; border: 0; border-bottom: 1px solid var(--border); border-radius: 0; background: var(--panel); box-shadow: none }

/* The list scrolls, so it would cut off a ring that was outside its rows. */
.queue :global(:focus-visible) { outline-offset: -2px }

.reader { display: flex; flex: 1; gap: 0.25rem; align-items: center; min-width: 0 }
.place { min-width: 1.4rem; text-align: end; color: var(--muted-foreground); font-variant-numeric: tabular-nums }
.reader input { flex: 1; min-width: 0; min-height: 2rem; padding-block: 0; border-color: transparent; background: none; box-shadow: none }
.reader input:hover { border-color: var(--border) }
.reader input:focus-visible { outline: 2px solid var(--ring) }
.chosen .place, .chosen input { color: var(--stamp-red); font-weight: 600 }

.add { display: grid; grid-template-columns: minmax(0, 1fr) auto; gap: 0.5rem; align-items: start }
.add textarea { min-height: 0; max-height: 8rem; resize: none }
.add small { grid-column: 1 / -1 }
