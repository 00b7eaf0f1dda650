.budget { display: flex; flex-wrap: wrap; gap: 0.75rem 1.5rem; align-items: center; margin-bottom: 0.75rem; padding: 0.75rem; border-radius: var(--radius); background: var(--paper) }
label { flex: none; gap: 0.15rem }
.input { width: 11rem; background: var(--panel) }
input { min-width: 0 }

.totals { flex: 1 1 16rem }
dl { display: flex; flex-wrap: wrap; gap: 0.5rem 1.5rem; margin: 0 }
dt { margin: 0; font-size: 0.85rem; font-weight: 400; color: var(--muted-foreground) }
dd { margin: 0; font: 700 1.4rem/1.3 var(--font-heading) }

@container (width < 34rem) {
  dl { display: grid; grid-template-columns: 1fr 1fr }
  dd { font-size: 1.1rem }
}
