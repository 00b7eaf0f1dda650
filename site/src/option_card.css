.option {
  display: grid;
  grid-row: span 4;
  grid-template-rows: subgrid;
  grid-template-columns: minmax(0, 1fr);
  padding: 0.9rem 1rem;
  border: 1px solid var(--border);
  border-top: 3px solid var(--ink);
  border-radius: var(--radius);
}

.print_copies { --ink: var(--print); --wash: var(--print-wash) }
.licenses { --ink: var(--license); --wash: var(--license-wash) }
.shorter_loans { --ink: light-dark(#96590a, #f0b562); --wash: light-dark(#f6e3c3, #513c1c) }

h3 { display: flex; gap: 0.4rem; align-items: center; margin: 0; font: 600 0.95rem var(--font-sans); color: var(--ink) }
p { margin: 0 }
.amount { font: 700 1.6rem/1.2 var(--font-heading) }
.price { display: flex; gap: 0.5rem; align-items: center; min-height: 1.6rem; font-weight: 600 }
.outcome { color: var(--muted-foreground) }
.outcome + button { margin-top: 0.5rem }

figure { margin: 0 }
figcaption { margin: 0; font-size: 0.75rem; text-align: center; color: var(--muted-foreground) }

.ladder { position: relative; display: flex; gap: 4px; align-items: end; justify-content: center; height: 5.5rem; margin-block: 1.1rem 1.3rem; border-bottom: 1px solid var(--border) }
.rung { position: relative; flex: 1; max-width: 3.5rem; border-radius: 3px 3px 0 0; background: var(--border); font-size: 0.75rem }
.rung.meets { background: var(--wash) }
.rung.needed { background: var(--ink); color: var(--ink); font-weight: 700 }
.rung.never { border: 1px dashed var(--muted-foreground); border-bottom: 0; background: none }
.rung span { position: absolute; left: 50%; z-index: 1; translate: -50%; line-height: 1.1 }
.wait { bottom: calc(100% + 2px); padding-inline: 2px; background: var(--panel) }
.steps { top: calc(100% + 4px) }
.line { position: absolute; inset-inline: 0; border-top: 1.5px dashed var(--stamp-blue) }

.settings { display: grid; gap: 0.4rem; align-content: start; padding-top: 0.75rem; border-top: 1px solid var(--border); font-size: 0.85rem }

@container (34rem <= width < 46rem) {
  .option { grid-row: auto; grid-template: auto 1fr auto / 1fr 1fr; gap: 0.6rem 1.5rem }
  figure { grid-area: 1 / 2 / span 2 }
  .settings { grid-column: 1 / -1; grid-template-columns: 1fr 1fr; column-gap: 1.5rem; align-items: center }
}
