.target { display: flex; flex-wrap: wrap; gap: 0.5rem }
.target :global(label), .currency { display: flex; gap: 0.5rem; align-items: center; white-space: nowrap }
.target input[type="number"] { width: 5rem }

.standing { margin: 0 0 0.75rem; color: var(--muted-foreground); overflow-wrap: anywhere }

/* The cards share their rows, so that their figures and charts line up. */
.ways { display: grid; grid-template-columns: repeat(3, minmax(0, 1fr)); gap: 0.75rem 1rem }

.currency { justify-content: end; margin-top: 0.75rem; font-size: 0.85rem; color: var(--muted-foreground) }
.currency select { width: auto }

@container (width < 46rem) {
  .ways { grid-template-columns: minmax(0, 1fr) }
}
