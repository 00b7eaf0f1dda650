label { display: flex; gap: 0.75rem; align-items: center; justify-content: space-between }
.words { flex: 1 }
small { display: block; font-weight: 400; color: var(--muted-foreground) }
.input { flex: none; width: 7.5rem }
input { min-width: 0; padding-inline-end: 0 }
