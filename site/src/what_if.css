.what-if { margin-bottom: 0.75rem; padding: 0.5rem 0.75rem; border: 1px solid transparent; border-radius: var(--radius); background: var(--paper) }
.what-if.trying { border-color: var(--slip-edge); background: var(--slip) }

.levers, p { display: flex; flex-wrap: wrap; gap: 0.35rem 0.6rem; align-items: center }
p { min-height: 1.5rem; margin: 0.35rem 0 0; color: var(--muted-foreground) }
.result { color: var(--foreground); font-weight: 600; overflow-wrap: anywhere }

.stepper { display: flex; align-items: center; border: 1px solid var(--border); border-radius: var(--radius); background: var(--panel) }
.stepper span { min-width: 5.5rem; text-align: center; font-variant-numeric: tabular-nums }
