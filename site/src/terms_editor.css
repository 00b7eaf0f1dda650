.assumptions { padding: 0.75rem; border-radius: var(--radius); background: var(--muted); font-size: 0.85rem }
.assumptions p { margin: 0 }
.assumptions p + p { margin-top: 0.4rem }
.assumptions ul { margin: 0.4rem 0; padding-left: 1.1rem }
